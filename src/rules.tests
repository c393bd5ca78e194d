// These tests break each rule in `State.rules` on purpose. The mutations never do, so nothing else
// would notice if a rule were weakened or removed.
import server/private_rows { Private }
import ../share/contents { Contents, Home }
import ../share/examples { plain_standard, roof_with, rough_chimney, rough_outline, small_vent }
import ../share/lengths { Meters }
import ../share/roof { Obstacle, Roof }
import ../share/status { Status }
import ./state { SavedStandard }
import ./survey { Entry, Event, Removal, Review, Survey }

fn unapproved() -> Survey {
  home = Home { address: "4 Elm Row" }
  contents = Contents { home, roof: roof_with(rough_outline, []), standard: plain_standard }
  Survey { contents, changed_at: Moment.epoch(), status: :in_review }
}

fn approved_by(designer_id: Str) -> Survey {
  Survey { ..unapproved(), status: :approved, review: Review { designer_id, at: Moment.epoch() } }
}

fn sent_back_by(designer_id: Str) -> Survey {
  Survey { ..approved_by(designer_id), status: :sent_back }
}

fn with_status(status: Status) -> Survey { Survey { ..unapproved(), status } }

// The test is run once with a new roof, and once with a new address.
fn changed(take survey: Survey) -> Survey {
  if each(true, false) {
    survey.obstacles_added = 1
    survey.contents.roof = roof_with(rough_outline, [rough_chimney])
  } else {
    survey.contents.home.address = "6 Elm Row"
  }

  survey
}

fn set_by(designer_id: Str) -> SavedStandard {
  SavedStandard { standard: plain_standard, designer_id, set_at: Moment.epoch() }
}

fn entry_by(author_id: Str, event: Event = :changed) -> Private<Entry> {
  Private("elm", Entry { event, author_id, at: Moment.epoch(), details: [], certain: 0 })
}

// Returns whether the rules let `user_id` make this edit. Dee is the only designer.
fn is_allowed(user_id: Str, survey: Private<Survey>? = none, make_edit: fn(edit State)) -> Bool {
  var before = State {}
  before.current = set_by("eve")
  if survey is some(stored) {
    before.surveys.put("elm", stored)
    before.history.put(("elm", "1"), entry_by("ann"))
  }

  is_allowed_on(before, user_id, make_edit)
}

fn is_allowed_on(before: State, user_id: Str, make_edit: fn(edit State)) -> Bool {
  role = if user_id == "dee" { Role.designer } else { Role.adviser }
  var after = copy before, tx = saved_state.fake_tx(user_id, Moment.epoch(), role.rank())
  make_edit(edit after)
  saved_state.run_rules(before, after, edit tx)
  tx.broken_rule is none
}

fn may_replace(user_id: Str, was: Private<Survey>?, now: Private<Survey>?) -> Bool {
  is_allowed(user_id, was, db => {
    if now is some(stored) {
      db.surveys.put("elm", stored)
      event = if inside(now)?.status == :approved { Event.approved } else { :changed }
      db.history.put(("elm", "2"), entry_by(user_id, event))
    } else {
      db.surveys.remove("elm")
      db.history.remove(("elm", "1"))
    }
  })
}

fn anns(survey: Survey) -> Private<Survey> { Private("ann", survey) }

test "only a designer can set someone else's name" {
  expect is_allowed(each("ann", "dee"), db => db.names.put("ann", "Ann"))
  expect not is_allowed("bo", db => db.names.put("ann", "Ann"))
}

test "only a designer sets the standard, and in their own name" {
  expect is_allowed("dee", db => { db.current = set_by("dee") })
  expect not is_allowed(each("ann", "dee"), db => { db.current = set_by("ann") })
  expect not is_allowed("dee", db => { db.current = none })
}

test "only its adviser starts, measures or deletes a survey" {
  user_id = each("ann", "bo", "dee")
  expect may_replace(user_id, none, anns(unapproved())) == (user_id == "ann")
  expect may_replace(user_id, anns(unapproved()), anns(changed(unapproved()))) == (user_id == "ann")
  expect may_replace(user_id, anns(unapproved()), none) == (user_id == "ann")
}

test "only a designer hands over a survey, and not their own" {
  bos = Private("bo", unapproved())
  expect may_replace("dee", anns(unapproved()), bos)
  expect not may_replace(each("ann", "bo"), anns(unapproved()), bos)
  expect not may_replace("dee", Private("dee", unapproved()), bos)
}

fn with_vents(numbers: [Int], added: Int, removals: List<Removal> = []) -> Private<Survey> {
  obstacles = numbers.map(number => Obstacle { number, kind: :vent, footprint: rough_chimney })
  contents = Contents { ..unapproved().contents, roof: Roof { outline: rough_outline, obstacles } }
  anns(Survey { ..unapproved(), contents, obstacles_added: added, removals })
}

test "no two obstacles share a number, and none has one that's still to be given out" {
  expect may_replace("ann", none, with_vents([1, 2, 3], added: 3))
  expect not may_replace("ann", none, with_vents([1, 2, 1], added: 3))
  expect not may_replace("ann", with_vents([1], added: 1), with_vents([1, 1], added: 2))
  expect not may_replace("ann", with_vents([1], added: 1), with_vents([1, 2], added: 1))
}

test "an obstacle's number is never reused" {
  second_removed = with_vents([1], added: 2)
  expect may_replace("ann", second_removed, with_vents([1, 3], added: 3))
  expect not may_replace("ann", second_removed, with_vents([1, 2], added: each(2, 3)))
  expect not may_replace("ann", second_removed, with_vents([1], added: 1))
}

test "an obstacle is only listed as it's removed, and just as it was" {
  vent = Obstacle { number: 1, kind: :vent, footprint: rough_chimney }
  removal = Removal { obstacle: vent, corner: :left }
  (on_roof, listed) = (with_vents([1], added: 1), with_vents([], added: 1, removals: [removal]))
  put_back = with_vents([2], added: 2)
  expect may_replace("ann", on_roof, listed) and may_replace("ann", listed, put_back)
  expect not may_replace("ann", none, listed)
  expect not may_replace("ann", on_roof, with_vents([1], added: 1, removals: [removal]))
  expect not may_replace("ann", put_back, with_vents([2], added: 2, removals: [removal]))

  altered = each(
    Removal { ..removal, corner: :right },
    Removal { ..removal, obstacle: Obstacle { ..vent, kind: :chimney } },
    Removal { ..removal, obstacle: Obstacle { ..vent, footprint: small_vent } },
  )
  expect not may_replace(
    "ann",
    each(on_roof, listed),
    with_vents([], added: 1, removals: [altered]),
  )
}

test "the starting corner only changes on a roof with no obstacles" {
  var survey = unapproved()
  has_chimney = each(true, false)
  if has_chimney {
    survey.obstacles_added = 1
    survey.contents.roof = roof_with(rough_outline, [rough_chimney])
  }

  was = anns(survey)
  survey.contents.roof.outline.corner = :right
  expect may_replace("ann", was, anns(survey)) != has_chimney
}

test "only its adviser sends a survey for review" {
  (user_id, waiting) = (each("ann", "bo", "dee"), with_status(:in_review))
  unsent = anns(with_status(each(:surveying, :sent_back, :withdrawn, :approved)))
  expect may_replace(user_id, unsent, anns(waiting)) == (user_id == "ann")
  expect not may_replace("dee", unsent, Private("dee", waiting))
}

test "a survey is only reviewed once it's been sent for review" {
  unsent = anns(with_status(each(:surveying, :withdrawn)))
  expect not may_replace("dee", unsent, anns(each(approved_by("dee"), sent_back_by("dee"))))
  expect not may_replace("dee", anns(sent_back_by("eve")), anns(approved_by("dee")))
  expect may_replace("dee", anns(approved_by("eve")), anns(sent_back_by("dee")))
}

test "only a designer sends back, in their own name, and never their own survey" {
  expect may_replace("dee", anns(unapproved()), anns(sent_back_by("dee")))
  expect not may_replace("dee", anns(unapproved()), anns(sent_back_by("eve")))
  expect not may_replace("ann", anns(unapproved()), anns(sent_back_by(each("ann", "dee"))))
  expect not may_replace("ann", anns(sent_back_by("dee")), anns(sent_back_by("eve")))
  expect not may_replace("dee", Private("dee", unapproved()), Private("dee", sent_back_by("dee")))
}

test "only a designer approves, in their own name, and never their own survey" {
  expect may_replace("dee", anns(unapproved()), anns(approved_by("dee")))
  expect not may_replace("dee", anns(unapproved()), anns(approved_by("eve")))
  expect not may_replace("ann", anns(unapproved()), anns(approved_by(each("ann", "dee"))))
  expect not may_replace("ann", anns(approved_by("dee")), anns(approved_by("eve")))
  expect not may_replace("dee", Private("dee", unapproved()), Private("dee", approved_by("dee")))
  expect not may_replace("dee", none, Private("dee", approved_by("dee")))
}

test "a survey can't change and be approved" {
  (approved, still_approved) = (approved_by("dee"), changed(approved_by("dee")))
  expect not may_replace("ann", anns(approved), anns(still_approved))
  expect may_replace("ann", anns(approved), anns(Survey { ..still_approved, status: :withdrawn }))
}

// The test is run once for each size, a millimeter larger and a millimeter smaller.
fn on_another_standard(take survey: Survey) -> Survey {
  step: Meters = each(0.001, -0.001)
  edit standard = survey.contents.standard
  match each(0..5) {
    0 => standard.panel_width += step
    1 => standard.panel_length += step
    2 => standard.gap += step
    3 => standard.edge_clearance += step
    else => standard.obstacle_clearance += step
  }

  survey
}

test "an approval is only given on the current standard, but outlasts it" {
  waiting = on_another_standard(unapproved())
  by_dee = Survey { ..approved_by("dee"), contents: waiting.contents }
  by_eve = Survey { ..approved_by("eve"), contents: waiting.contents }
  expect not may_replace("dee", anns(waiting), anns(by_dee))
  expect not may_replace("dee", anns(by_eve), anns(by_dee))
  expect may_replace("dee", anns(waiting), anns(Survey { ..by_dee, status: :sent_back }))
  expect may_replace("dee", anns(by_eve), Private("bo", by_eve))
}

test "a survey starts on the current standard, and only a designer redraws it" {
  var lax = unapproved()
  lax.contents.standard.edge_clearance = 0
  expect not may_replace("ann", none, anns(lax))
  expect not may_replace(each("ann", "dee"), anns(unapproved()), anns(lax))
  expect not may_replace("ann", anns(lax), anns(unapproved()))
  expect may_replace("dee", anns(lax), anns(unapproved()))
}

test "measuring a roof never changes its standard, even if a designer does it" {
  var lax = unapproved()
  lax.contents.standard.edge_clearance = 0
  var narrowed = unapproved()
  narrowed.contents.roof.outline.width.low = 7.1
  expect not may_replace("dee", Private("dee", lax), Private("dee", narrowed))
  expect may_replace("dee", Private("dee", lax), Private("dee", unapproved()))
  expect may_replace("dee", Private("dee", unapproved()), Private("dee", narrowed))
}

test "every change is in the history, and nobody rewrites that" {
  (saved, edited) = (anns(unapproved()), anns(changed(unapproved())))
  expect not is_allowed("ann", saved, db => db.surveys.put("elm", edited))
  expect not is_allowed("ann", saved, db => db.surveys.remove("elm"))
  expect not is_allowed("ann", saved, db => db.history.remove(("elm", "1")))
  expect not is_allowed("dee", saved, db => db.history.put(("elm", "1"), entry_by("bo")))
}

test "a survey that's given an approval has one in its history" {
  event = each(Event.approved, :changed)
  is_saved = is_allowed("dee", anns(unapproved()), db => {
    db.surveys.put("elm", anns(approved_by("dee")))
    db.history.put(("elm", "2"), entry_by("dee", event))
  })

  expect is_saved == (event is :approved)
}

test "a survey with an approval in its history is never deleted, whatever its status" {
  event = each(Event.approved, :sent_back)
  var before = State {}
  before.surveys.put("elm", anns(with_status(each(:approved, :withdrawn, :in_review, :sent_back))))
  before.history.put(("elm", "1"), entry_by("dee", event))
  before.history.put(("elm", "2"), entry_by("ann"))
  is_deleted = is_allowed_on(before, "ann", db => {
    db.surveys.remove("elm")
    _ = db.history.remove_range(:under("elm"))
  })

  expect is_deleted == (event is not :approved)
}

// Ann's survey has `event` in its history.
fn may_replace_after(event: Event, user_id: Str, was: Survey, now: Private<Survey>) -> Bool {
  var before = State {}
  before.current = set_by("eve")
  before.surveys.put("elm", anns(was))
  before.history.put(("elm", "1"), entry_by("dee", event))
  is_allowed_on(before, user_id, db => {
    db.surveys.put("elm", now)
    db.history.put(("elm", "2"), entry_by(user_id))
  })
}

test "only its adviser cancels a survey, as it stands, and only one that has been approved" {
  canceled = with_status(:canceled)
  expect may_replace_after(:approved, "ann", unapproved(), anns(canceled))
  expect not may_replace_after(:approved, each("bo", "dee"), unapproved(), anns(canceled))
  expect not may_replace_after(:sent_back, "ann", unapproved(), anns(canceled))
  expect not may_replace_after(:approved, "ann", unapproved(), anns(changed(canceled)))
}

test "nothing changes a canceled survey" {
  var was = with_status(each(:canceled, :withdrawn))
  was.contents.standard.edge_clearance = 0
  may_change = was.status is not :canceled
  expect may_replace_after(:approved, "ann", was, anns(changed(was))) == may_change
  expect may_replace_after(:approved, "ann", was, anns(Survey { ..was, status: :in_review }))
    == may_change
  expect may_replace_after(:approved, "dee", was, anns(with_status(was.status))) == may_change
  expect may_replace_after(:approved, "dee", was, Private("bo", was)) == may_change
}
