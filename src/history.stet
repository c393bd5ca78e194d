// What has been done to a survey, and by whom.
import server/backend { User }
import ./access
import ./account
import ./state { State }
import ./survey { Event }

pub data ShownEntry { event: Event, author: Text, at: Moment, details: List<Text>, certain: Int }

// Gives the newest entry first.
export query of_survey(user: User, db: State, id: Text) -> List<ShownEntry> {
  // The reply stays small, however long the history gets.
  claim if succeeds { result.size <= 50 }

  access.history(db, user, id).reversed().map(entry => ShownEntry {
    event: entry.event,
    author: account.name_of(db, entry.author_id),
    at: entry.at,
    details: entry.details,
    certain: entry.certain,
  })
}
