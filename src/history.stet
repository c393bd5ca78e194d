// What has been done to a survey, and by whom.
import server/backend { User }
import ./access { HistoryPage, PageNumber }
import ./account
import ./state { State }
import ./survey { Event }

pub data ShownEntry { event: Event, author: Text, at: Moment, details: List<Text>, certain: Int }

export query of_survey(
  user: User,
  db: State,
  id: Text,
  page: PageNumber,
) -> HistoryPage<ShownEntry> {
  // The reply stays small, however long the history gets.
  // The 50 is kept apart from `entries_per_page` on purpose, so that raising that fails the proof.
  claim if succeeds { result.entries.size <= 50 }

  found = access.history(db, user, id, page)
  entries = found.entries.map(entry => ShownEntry {
    event: entry.event,
    author: account.name_of(db, entry.author_id),
    at: entry.at,
    details: entry.details,
    certain: entry.certain,
  })

  HistoryPage { entries, page_count: found.page_count }
}
