// Every change to a survey is saved through here, along with its entry in the history.
import server/backend { Tx }
import server/private_rows { Private }
import ../share/contents { Contents }
import ../share/grid
import ../share/roof { Roof }
import ./access { Opened }
import ./changes
import ./state { State }
import ./survey { Entry, Event, Survey }

// Replaces the survey's contents, which withdraws its approval. Saving a form as it was isn't a
// change.
pub fn revise(edit db: State, edit tx: Tx, opened: Opened, contents: Contents) {
  if contents == opened.survey.contents { return }

  revise_as(edit db, edit tx, opened, contents, changes.between(opened.survey.contents, contents))
}

// `details` is what the history says of the change.
pub fn revise_as(
  edit db: State,
  edit tx: Tx,
  take opened: Opened,
  contents: Contents,
  details: List<Text>,
) {
  was_approved = opened.survey.status is :approved
  opened.survey.contents = contents
  opened.survey.revision += 1
  if was_approved { opened.survey.status = :withdrawn }
  save(edit db, edit tx, opened, if was_approved { :withdrawn } else { :changed }, details)
}

pub fn revise_roof(edit db: State, edit tx: Tx, opened: Opened, roof: Roof) {
  revise(edit db, edit tx, opened, Contents { ..opened.survey.contents, roof })
}

pub fn save(edit db: State, edit tx: Tx, opened: Opened, event: Event, details: List<Text> = []) {
  // It saves this survey and no other, and adds one entry to its history.
  spec id = opened.id
  claim db.surveys.differs_only_at(old db.surveys, id) and identical(db.current, old db.current)
  claim db.surveys.row(id)?.owner == opened.adviser_id
  claim identical(db.saved(id), some(Survey { ..opened.survey, changed_at: tx.now }))
  claim every key: Text {
    db.history.count_in(:under(key))
      == (old db.history).count_in(:under(key)) + (if key == id { 1 } else { 0 })
  }

  claim has_all_history_of(db, old db)
  claim if event is :approved { db.was_ever_approved(id) }

  certain = grid.plan(opened.survey.contents.roof, opened.survey.contents.standard).certain.size
  entry = Entry { event, author_id: tx.user_id, at: tx.now, details, certain }
  db.history.insert((opened.id, tx.new_id()), Private(opened.id, entry))

  survey = Survey { ..opened.survey, changed_at: tx.now }
  db.surveys.put(opened.id, Private(opened.adviser_id, survey))
}

pub spec fn has_all_history_of(after: State, before: State) -> Bool {
  every key: (Text, Text) {
    before.history.row(key) is none or identical(after.history.row(key), before.history.row(key))
  }
}
