// The company's standard, which everyone may read and only a designer may set.
import calls { Edit, Seen }
import server/backend { Tx, User }
import ../share/contents { Contents }
import ../share/standard { Standard, suggested }
import ./access { Opened }
import ./account
import ./saving
import ./state { SavedStandard, State }
import ./surveys { Sheet }

pub data Signature { name: Text, at: Moment }

// Until a designer has set a standard, `set_by` is none, and `standard` is only a suggestion.
pub data CurrentStandard { standard: Standard, set_by: Signature? }

export query current(_: User, db: State) -> CurrentStandard {
  saved = db.current else return CurrentStandard { standard: suggested, set_by: none }
  set_by = Signature { name: account.name_of(db, saved.designer_id), at: saved.set_at }
  CurrentStandard { standard: saved.standard, set_by }
}

// Approved and canceled surveys are left alone, since their counts may have been quoted to
// customers.
export mutation set(user: User, edit db: State, edit tx: Tx, change: Edit<Standard>) -> Standard {
  // It saves the standard that was sent, and every survey in progress is then drawn with it.
  claim if succeeds {
    result == change.over((old db).current?.standard else suggested)
      and db.current?.standard == result
      and every id: Text { not is_left_behind(result, db, id) }
  }

  claim every id: Text { keeps_if_finished(old db, db, id) }

  access.check_may_set_standard(user)
  before = db.current?.standard
  standard = change.over(before else suggested)
  if before != standard {
    db.current = SavedStandard { standard, designer_id: user.id, set_at: tx.now }
  }

  // Even if the standard is as it was, a survey on an older one may have lost its approval.
  redraw_in_progress(standard, edit db, edit tx, user)
  standard
}

// Moves one survey to the current standard, which withdraws any approval. `shown` is the current
// standard as the designer saw it, or none if it changed under their eyes.
export mutation redraw(
  user: User,
  edit db: State,
  edit tx: Tx,
  seen: Seen<Sheet>,
  shown: Seen<Standard?>,
) {
  // What's saved is the survey that the designer saw, with the standard that they were shown.
  claim if succeeds {
    shown.value is some(standard)
      and (old db).current?.standard == standard
      and db.saved(seen.value.id)?.contents == Contents { ..seen.value.contents, standard }
  }

  opened = surveys.as_seen(:redraw, db, user, seen)
  shown.check_unchanged(
    db.current?.standard,
    message: "The standard has changed, so nothing was redrawn. Check the new sizes and counts first.",
  )

  newest = db.current else panic("no survey starts without a standard")
  draw_with(newest.standard, edit db, edit tx, opened)
}

fn redraw_in_progress(standard: Standard, edit db: State, edit tx: Tx, user: User) {
  claim if succeeds {
    every id: Text { not is_left_behind(standard, db, id) }
  }

  spec start = db
  ids = db.surveys.all().keys()
  for at, id in ids {
    invariant every done in ids[..at] { not is_left_behind(standard, db, done) }
    invariant every key: Text { is_only_redrawn(standard, start, db, key) }
    invariant every key: Text { keeps_if_finished(start, db, key) }
    invariant saving.has_all_history_of(db, start)

    opened = access.survey(db, user, id)
    if opened.survey.status.is_in_progress() { draw_with(standard, edit db, edit tx, opened) }
  }
}

fn draw_with(standard: Standard, edit db: State, edit tx: Tx, opened: Opened) {
  proved require db.surveys.row(opened.id)?.owner == opened.adviser_id
  proved require identical(db.saved(opened.id), some(opened.survey))
  claim every id: Text { is_only_redrawn(standard, old db, db, id) }
  claim not is_left_behind(standard, db, opened.id)
  claim saving.has_all_history_of(db, old db)

  saving.revise(edit db, edit tx, opened, Contents { ..opened.survey.contents, standard })
}

spec fn is_left_behind(standard: Standard, db: State, id: Text) -> Bool {
  db.saved(id) is some(survey)
    and survey.status is not :approved | :canceled
    and survey.contents.standard != standard
}

spec fn keeps_if_finished(before: State, after: State, id: Text) -> Bool {
  if before.saved(id)?.status is some(:approved | :canceled) {
    identical(after.surveys.row(id), before.surveys.row(id))
  }
}

// A survey is either untouched, or else has `standard`, more history, and the same adviser,
// measurements, removals and review. It keeps its status, except that an approval is withdrawn.
spec fn is_only_redrawn(standard: Standard, before: State, after: State, id: Text) -> Bool {
  (was, now) = (before.surveys.row(id), after.surveys.row(id))
  new_entries = after.history.count_in(:under(id)) - before.history.count_in(:under(id))
  (identical(was, now) and new_entries >= 0)
    or (before.saved(id) is some(earlier)
      and after.saved(id) is some(later)
      and identical(later.contents.standard, standard)
      and was?.owner == now?.owner
      and identical(earlier.contents.home, later.contents.home)
      and identical(earlier.contents.roof, later.contents.roof)
      and identical(earlier.removals, later.removals)
      and earlier.obstacles_added == later.obstacles_added
      and later.status == (if earlier.status is :approved { :withdrawn } else { earlier.status })
      and identical(earlier.review, later.review)
      and new_entries > 0)
}
