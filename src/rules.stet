// The tests behind `State.rules` and `State.invariants`. Each says whether one change to the saved
// data keeps its rule. Where one looks at a changed row, `was` is none for a new row, and `now` for
// a deleted one.
import server/saved_state { Tx }
import ../share/contents { Contents }
import ../share/guarantees { certain_count, is_narrowing }
import ../share/roof { Roof }
import ../share/status { Status }
import ./roles { Role }
import ./state { State, inside, is_approval }
import ./survey { Removal, Survey }

fn is_by_designer(tx: Tx) -> Bool { tx.role >= Role.designer.rank() }

pub fn may_set_names(before: State, after: State, tx: Tx) -> Bool {
  is_by_designer(tx) or after.names.all_changes(before.names, (id, _, _) => id == tx.user_id)
}

pub fn may_set_standard(before: State, after: State, tx: Tx) -> Bool {
  after.current == before.current
    or (is_by_designer(tx) and after.current?.designer_id == tx.user_id)
}

pub fn follows_standard(before: State, after: State, tx: Tx) -> Bool {
  after.surveys.all_changes(before.surveys, (_, was, now) => {
    standard = inside(now)?.contents.standard else return true
    standard == inside(was)?.contents.standard
      or (standard == after.current?.standard and (was is none or is_by_designer(tx)))
  })
}

// A new standard can cost panels, so it mustn't come along with a measurement.
pub fn measures_on_same_standard(before: State, after: State) -> Bool {
  after.surveys.all_changes(before.surveys, (_, was, now) => {
    earlier = inside(was)?.contents else return true
    later = inside(now)?.contents else return true
    keeps_roof_or_standard(earlier, later)
  })
}

fn keeps_roof_or_standard(earlier: Contents, later: Contents) -> Bool {
  // So whichever mutation narrows a saved survey's ranges, it doesn't lower the count.
  claim if result and later.roof != earlier.roof and is_narrowing(later.roof, earlier.roof) {
    certain_count(later) >= certain_count(earlier)
  }

  later.roof == earlier.roof or later.standard == earlier.standard
}

pub fn respects_advisers(before: State, after: State, tx: Tx) -> Bool {
  after.surveys.all_changes(before.surveys, (_, was, now) => {
    if (was?.owner else now?.owner) == tx.user_id { return now is none or now?.owner == tx.user_id }

    // A designer can review, redraw or hand over someone else's survey.
    earlier = inside(was)?.contents else return false
    later = inside(now)?.contents else return false
    is_by_designer(tx) and earlier.home == later.home and earlier.roof == later.roof
  })
}

// No change spoils a survey's numbers. A start counts every row as new, so none begins spoiled.
pub fn keeps_numbers_distinct(before: State, after: State) -> Bool {
  after.surveys.all_changes(before.surveys, (_, was, now) => {
    is_well_numbered(inside(now)) or not is_well_numbered(inside(was))
  })
}

fn is_well_numbered(row: Survey?) -> Bool {
  survey = row else return true
  roof = survey.contents.roof
  roof.has_distinct_numbers() and roof.obstacles.all(it => it.number <= survey.obstacles_added)
}

// Otherwise a reading or an edit from a screen that's behind could land on another obstacle.
pub fn reuses_no_number(before: State, after: State) -> Bool {
  after.surveys.all_changes(before.surveys, (_, was, now) => {
    earlier = inside(was) else return true
    later = inside(now) else return true
    later.obstacles_added >= earlier.obstacles_added and later.contents.roof.obstacles.all(it => {
      it.number > earlier.obstacles_added or earlier.contents.roof.index_of(it.number) is not none
    })
  })
}

// So what's listed is as it was on the roof. Its number never returns to the roof, by
// `reuses_no_number`, so once it has left the list it can't be listed or put back again.
pub fn lists_only_removed(before: State, after: State) -> Bool {
  after.surveys.all_changes(before.surveys, (_, was, now) => {
    later = inside(now) else return true
    earlier = inside(was) else return later.removals.is_empty()
    later.removals.all(it => {
      earlier.removals.has(it) or is_taken_off(it, earlier.contents.roof, later.contents.roof)
    })
  })
}

// A proof starts from any rows, though by `keeps_numbers_distinct` no saved roof repeats a number.
fn is_taken_off(removal: Removal, earlier: Roof, later: Roof) -> Bool {
  earlier.obstacles.has(removal.obstacle)
    and earlier.outline.corner == removal.corner
    and (later.index_of(removal.obstacle.number) is none or not earlier.has_distinct_numbers())
}

// Obstacles are measured from the starting corner, so another would move them across the roof.
pub fn keeps_obstacles_corner(before: State, after: State) -> Bool {
  after.surveys.all_changes(before.surveys, (_, was, now) => {
    earlier = inside(was)?.contents.roof else return true
    later = inside(now)?.contents.roof else return true
    later.outline.corner == earlier.outline.corner or later.obstacles.is_empty()
  })
}

pub fn may_submit(before: State, after: State, tx: Tx) -> Bool {
  after.surveys.all_changes(before.surveys, (_, was, now) => {
    is_submitted = inside(now)?.status == :in_review and inside(was)?.status != :in_review
    not is_submitted or (was?.owner else now?.owner) == tx.user_id
  })
}

// `verdict` is the status that a review leaves a survey in.
fn is_new_verdict(verdict: Status, earlier: Survey?, later: Survey?) -> Bool {
  later?.status == verdict and (earlier?.status != verdict or earlier?.review != later?.review)
}

pub fn may_review(verdict: Status, before: State, after: State, tx: Tx) -> Bool {
  after.surveys.all_changes(before.surveys, (_, was, now) => {
    later = inside(now)
    if not is_new_verdict(verdict, inside(was), later) { return true }

    is_own = was?.owner == tx.user_id or now?.owner == tx.user_id
    is_by_designer(tx) and not is_own and later?.review?.designer_id == tx.user_id
  })
}

pub fn reviews_only_submitted(before: State, after: State) -> Bool {
  after.surveys.all_changes(before.surveys, (_, was, now) => {
    earlier = inside(was)?.status
    match inside(now)?.status {
      some(:approved) => earlier is some(:in_review | :approved)
      some(:sent_back) => earlier is some(:in_review | :approved | :sent_back)
      else => true
    }
  })
}

pub fn approves_nothing_changed(before: State, after: State) -> Bool {
  after.surveys.all_changes(before.surveys, (_, was, now) => {
    inside(now)?.status != :approved or inside(now)?.contents == inside(was)?.contents
  })
}

// An approval that has already been given outlasts its standard.
pub fn approves_on_current_standard(before: State, after: State) -> Bool {
  after.surveys.all_changes(before.surveys, (_, was, now) => {
    not is_new_verdict(:approved, inside(was), inside(now))
      or inside(now)?.contents.standard == after.current?.standard
  })
}

pub fn may_cancel(before: State, after: State, tx: Tx) -> Bool {
  after.surveys.all_changes(before.surveys, (id, was, now) => {
    inside(now)?.status != :canceled
      or (was?.owner == tx.user_id
        and before.was_ever_approved(id)
        and inside(now)?.contents == inside(was)?.contents)
  })
}

pub fn leaves_canceled_alone(before: State, after: State) -> Bool {
  after.surveys.all_changes(before.surveys, (_, was, _) => inside(was)?.status != :canceled)
}

pub fn is_recorded(before: State, after: State) -> Bool {
  after.surveys.all_changes(before.surveys, (id, _, now) => {
    entries = after.history.count_under(id)
    if now is none { entries == 0 } else { entries > before.history.count_under(id) }
  })
}

pub fn records_approvals(before: State, after: State) -> Bool {
  after.surveys.all_changes(before.surveys, (id, was, now) => {
    not is_new_verdict(:approved, inside(was), inside(now)) or after.was_ever_approved(id)
  })
}

// A survey and its history only go together and whole, by `is_recorded` and `keeps_history`. So
// this keeps every survey that has been approved, and all of its history.
pub fn erases_no_approval(before: State, after: State) -> Bool {
  after.history.all_old_rows(before.history, entry => not is_approval(entry))
}

pub fn keeps_history(before: State, after: State) -> Bool {
  after.history.all_changes(
    before.history,
    (key, was, _) => was is none or not after.surveys.has(key.0),
  )
}
