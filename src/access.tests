import calls { Edit, Seen }
import server/access_test { Customer }
import server/scenarios { TestClient, anonymous }
import server/two_worlds
import ../share/contents { Home }
import ../share/examples { plain_standard, rough_outline }
import ../share/measurements
import ./account { signed_in }
import ./company {
  Change, ann_and_dee, approved_survey, cancel, hand_over, put_back, remove, send_back,
  set_standard, sheet, start_survey, submit, survey_with_chimney, survey_with_vent, take_offer,
}
import ./main { play }
import ./people { invited }
import ./surveys { Sheet }
import ./measuring
import ./reviews

// This fails if a user can see or change what's another's, or use what's only for staff. It finds
// each export by itself.
test "each route keeps users apart" with scenarios {
  set_time_limit(5m)
  access_test.run(play, set_up_users, [
    :shared("/_calls/account/join"),
    :shared("/_calls/reset/*"),
    :shared("/_calls/standards/current"),
    :untested("/_calls/surveys/cancel"),  // The next test has it.
  ])
}

// Canceling has to follow an approval, and the test above can only try one that comes last.
test "canceling keeps users apart" with scenarios {
  set_time_limit(5m)
  access_test.run(play, set_up_canceling, [
    :untested("/_calls/* except /_calls/surveys/cancel /_calls/surveys/get /_calls/surveys/list"),
  ])
}

fn set_up_canceling(name: Str) -> Customer {
  (user, admin) = (invited(name).0, signed_in("admin"))
  set_standard(admin, plain_standard)
  cancel(user, approved_survey(user, admin, "5 {name} Street"))
  Customer { people: [user], staff: [admin] }
}

// The first test lets a `:shared` route send anything. This one plays a scene twice, changing only
// a secret, and fails if any route then sends an outsider something different.
test "only designers can tell what someone's email address is" with scenarios {
  set_time_limit(5m)
  two_worlds.run(play, worlds => {
    (admin, (bo, _)) = (signed_in("admin"), invited("bo"))
    set_standard(admin, plain_standard)
    try_to_review(bo, Seen.of(sheet(bo, measure_a_roof(bo, "9 Oak Lane"))))
    take_offer(bo, sheet(bo, survey_with_vent(bo)))
    _ = worlds.secretly_either(
      owner: admin,
      outsiders: [bo, anonymous()],
      () => admin.post_call(Server.people.invite("Ann", "ann@example.com", :adviser)),
      () => admin.post_call(Server.people.invite("Ann", "amy@example.com", :adviser)),
    )
  })
}

test "an adviser can't tell what address another is surveying" with scenarios {
  set_time_limit(5m)
  two_worlds.run(play, worlds => {
    ((ann, _), (bo, _)) = (ann_and_dee(), invited("bo"))
    _ = worlds.secretly_either(
      owner: ann,
      outsiders: [bo, anonymous()],
      () => ann.post_call(Server.surveys.start("4 Elm Row", rough_outline)),
      () => ann.post_call(Server.surveys.start("9 Oak Lane", rough_outline)),
    )

    // Bo's guess is right in one of the two worlds.
    id = copy ann.send(Server.surveys.list())[0].id
    pry(bo, Sheet { ..sheet(bo, start_survey(bo)), id })
  })
}

test "an adviser can't tell that another has a survey, or what's been done to it" with scenarios {
  set_time_limit(5m)
  two_worlds.run(play, worlds => {
    ((ann, dee), (bo, _)) = (ann_and_dee(), invited("bo"))
    started = worlds.secretly(owner: ann, outsiders: [bo, anonymous()], () => {
      review(ann, dee, "ann")
      cancel(ann, approved_survey(ann, dee))
      ann.post_call(Server.surveys.start("4 Elm Row", rough_outline))
    })

    pry(bo, Sheet { ..sheet(bo, survey_with_chimney(bo)), id: started.text_at("") })
  })
}

// They know its id and all that it said, so their guesses are right in the world where it's
// untouched.
test "a former adviser or designer can't tell what has become of a survey" with scenarios {
  set_time_limit(5m)
  two_worlds.run(play, worlds => {
    ((ann, ann_id), (bo, _), (eve, eve_id)) =
      (invited("ann"), invited("bo"), invited("eve", :designer))
    set_standard(eve, plain_standard)
    id = survey_with_chimney(bo)
    hand_over(eve, sheet(eve, id), ann_id)
    (remembered, admin) = (sheet(eve, id), signed_in("admin"))
    admin.send(Server.people.set_role(eve_id, :adviser))
    outsiders = [bo, signed_in("eve")]
    _ = worlds.secretly(owner: ann, outsiders: outsiders, () => {
      for change in [Change.reading, :obstacle, :new_obstacle] { change.make(ann, id) }
      remove(ann, id, 1)
      home = remembered.contents.home
      _ = ann.send(Server.measuring.update_home(id, Edit.of(home, Home {
        ..home,
        notes: "Away in May",
      })))

      submit(ann, id)
      admin.post_call(Server.reviews.send_back(Seen.of(sheet(admin, id)), "Look for vents."))
    })

    for outsider in outsiders { pry(outsider, remembered) }
  })
}

// Aims every change that a survey can have at one that isn't the outsider's.
fn pry(outsider: TestClient, guessed: Sheet) {
  (guess, id) = (Seen.of(guessed), guessed.id)
  expect outsider.send(Server.surveys.delete(guess)) fails e and e.kind is :not_found
  expect outsider.send(Server.surveys.cancel(guess, "Moved")) fails e and e.kind is :not_found
  expect outsider.send(Server.reviews.submit(guess)) fails e and e.kind is :not_found
  expect take_offer(outsider, guessed) fails e and e.kind is :not_found
  expect put_back(outsider, id, 1) fails e and e.kind is :not_found
  try_to_review(outsider, guess)
  for change in Change.all {
    expect change.make(outsider, id) fails e and e.kind is :not_found
  }
}

// List what a lower role may use after `except`, so that a route that's added later is refused too.
const only_for_admins = """
  /_calls/people/* except /_calls/people/list /_calls/people/invite /_calls/people/withdraw
  /_calls/people/set_disabled
  """

// This is called for each of two users, on one server. If the test can't make an export work, it
// prints a line to add here, and a release waits for that.
fn set_up_users(name: Str) -> Customer {
  (user, signed_out, admin) = (invited(name).0, invited("old-{name}").0, signed_in("admin"))
  expect signed_out.post("/_calls/sign_out", "").status() == 204
  ((clerk, _), (leaver, leaver_id)) =
    (invited("clerk-{name}", :designer), invited("left-{name}", :designer))
  set_standard(admin, plain_standard)
  hand_over(admin, sheet(admin, start_survey(user, "2 {name} Street")), leaver_id)
  review(user, admin, name)
  Customer {
    people: [user],
    staff: [copy admin, copy clerk],  // They may see every user's data.
    staff_only: [
      "/_calls/people/*",
      "/_calls/standards/* except /_calls/standards/current",
      "/_calls/reviews/* except /_calls/reviews/submit",
      "/_calls/surveys/hand_over",
    ],
    refused: [(signed_out, "/_calls/account/me"), (clerk, only_for_admins)],
    leavers: [(leaver, admin.new_call(Server.people.set_disabled(leaver_id, true)))],
  }
}

// Makes the calls whose arguments the tests above can't guess, and returns the survey's id.
fn measure_a_roof(adviser: TestClient, address: Str) -> Text {
  id = survey_with_chimney(adviser, address)
  Change.obstacle.make(adviser, id)
  roof = copy sheet(adviser, id).contents.roof
  for measurement in measurements.all_of(roof) {
    range = measurement.range_in(roof) else panic("it's one of this roof's")
    adviser.send(Server.measuring.record_reading(id, measurement, range.low))
  }

  remove(adviser, id, 1)
  put_back(adviser, id, 1)
  id
}

// A review or an offer only works once, so each gets a survey of its own.
fn review(adviser: TestClient, designer: TestClient, name: Str) {
  ids = [1, 3].map(number => measure_a_roof(adviser, "{number} {name} Street"))
  for id in ids { submit(adviser, id) }

  seen = ids.map(id => Seen.of(sheet(designer, id)))
  take_offer(adviser, sheet(adviser, survey_with_vent(adviser)))
  company.redraw(designer, seen[0])
  designer.send(Server.reviews.approve(seen[0]))
  send_back(designer, seen[1].value)
}

fn try_to_review(adviser: TestClient, seen: Seen<Sheet>) {
  expect adviser.send(Server.reviews.approve(seen)) fails _
  expect send_back(adviser, seen.value) fails _
  expect company.redraw(adviser, seen) fails _
  expect adviser.send(Server.surveys.cancel(seen, "Moved")) fails _
  expect hand_over(adviser, seen.value, seen.value.adviser_id) fails _
}
