// An adviser sends a survey for review, and a designer approves it or sends it back. Each passes
// the survey as they saw it, and is refused if it has changed since.
import calls { Seen }
import server/backend { Tx, User }
import ./access
import ./roles { Role }
import ./saving
import ./state { State }
import ./survey { Review }
import ./surveys { Sheet, as_seen }

pub type Request = Text
  where not it.is_blank() and it.char_count() <= 1_000,
    "Say what's needed, in up to 1,000 characters."

export mutation submit(user: User, edit db: State, edit tx: Tx, seen: Seen<Sheet>) {
  var opened = as_seen(:submit, db, user, seen)
  opened.survey.status = :in_review
  saving.save(edit db, edit tx, opened, :submitted)
}

export mutation approve(user: User, edit db: State, edit tx: Tx, seen: Seen<Sheet>) {
  // What's saved as approved is exactly what the designer saw.
  claim if succeeds {
    db.saved(seen.value.id) is some(survey)
      and survey.status is :approved
      and survey.contents == seen.value.contents
  }

  // Only a designer or an admin gets that far, and they may see every survey.
  claim if succeeds { user.role >= Role.designer.rank() }

  var opened = as_seen(:approve, db, user, seen)
  opened.survey.status = :approved
  opened.survey.review = Review { designer_id: user.id, at: tx.now }
  saving.save(edit db, edit tx, opened, :approved)
}

export mutation send_back(
  user: User,
  edit db: State,
  edit tx: Tx,
  seen: Seen<Sheet>,
  request: Request,
) {
  var opened = as_seen(:send_back, db, user, seen)
  opened.survey.status = :sent_back
  opened.survey.review = Review { designer_id: user.id, at: tx.now, request }
  saving.save(edit db, edit tx, opened, :sent_back, ["“{request}”"])
}
