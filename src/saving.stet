// Every change to a survey is saved through here.
import server/backend { Tx }
import server/private_rows { Private }
import ../share/contents { Contents }
import ../share/roof { Roof }
import ./access { Opened }
import ./state { State }

// Saving a form as it was isn't a change.
pub fn revise(edit db: State, edit tx: Tx, take opened: Opened, contents: Contents) {
  if contents == opened.survey.contents { return }

  opened.survey.contents = contents
  opened.survey.revision += 1
  if opened.survey.status is :approved { opened.survey.status = :withdrawn }
  save(edit db, edit tx, opened)
}

pub fn revise_roof(edit db: State, edit tx: Tx, opened: Opened, roof: Roof) {
  revise(edit db, edit tx, opened, Contents { ..opened.survey.contents, roof })
}

pub fn save(edit db: State, edit tx: Tx, take opened: Opened) {
  opened.survey.changed_at = tx.now
  db.surveys.put(opened.id, Private(opened.adviser_id, opened.survey))
}
