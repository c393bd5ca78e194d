// A survey that has ever been approved is kept, and any other can be deleted.
import calls { Edit, Seen }
import tasks
import server/scenarios { TestClient }
import ../share/contents { Home }
import ./company {
  Change, ann_and_dee, approve, approved_snug_survey, approved_survey, cancel, entries,
  every_change, hand_over, race, restart_server, send_back, set_edge_clearance, sheet, start_survey,
  status, submit,
}
import ./main { play }
import ./measuring
import ./people { invited }
import ./reviews
import ./standards
import ./surveys { Sheet }

with scenarios

fn expect_kept(adviser: TestClient, id: Str) {
  before = entries(adviser, id)
  expect adviser.send(Server.surveys.delete(Seen.of(sheet(adviser, id)))) fails e
    and e.kind is :forbidden
  expect entries(adviser, id) == before
}

test "a survey that has been approved can't be deleted, whatever has become of it since" {
  play(() => {
    ((ann, dee), (bo, bo_id)) = (ann_and_dee(), invited("bo"))
    id = approved_snug_survey(ann, dee)
    expect_kept(ann, id)

    home = sheet(ann, id).contents.home
    _ = ann.send(Server.measuring.update_home(id, Edit.of(home, Home { ..home, notes: "Slate" })))
    expect_kept(ann, id)
    submit(ann, id)
    expect_kept(ann, id)
    send_back(dee, sheet(dee, id))
    expect_kept(ann, id)
    hand_over(dee, sheet(dee, id), bo_id)
    expect_kept(bo, id)
    cancel(bo, id)
    expect status(bo, id) is :canceled
  })
}

test "a survey that was never approved can be deleted, but not canceled" {
  play(() => {
    (ann, dee) = ann_and_dee()
    (kept, id) = (approved_snug_survey(ann, dee), start_survey(ann))
    submit(ann, id)
    send_back(dee, sheet(dee, id))
    expect cancel(ann, id) fails e
      and e.message == "A survey that was never approved can't be canceled. Delete it instead."

    ann.send(Server.surveys.delete(Seen.of(sheet(ann, id))))
    expect dee.send(Server.surveys.list()).map(it => it.id) == [kept]
    expect entries(dee, id) fails e and e.kind is :not_found
  })
}

test "only its adviser cancels a survey, and another can't tell that it exists" {
  play(() => {
    ((ann, dee), (bo, _)) = (ann_and_dee(), invited("bo"))
    id = approved_snug_survey(ann, dee)
    expect cancel(dee, id) fails e and e.message == "Only this survey's adviser can do that."
    for guess in [id, "no-such-survey"] {
      seen = Seen.of(Sheet { ..sheet(ann, id), id: guess })
      expect bo.send(Server.surveys.cancel(seen, "Moved")) fails e
        and e.kind is :not_found
        and e.message == "That survey has been deleted, or isn't yours."
    }

    expect status(ann, id) is :approved
  })
}

test "a survey that has changed since its adviser saw it isn't canceled" {
  play(() => {
    (ann, dee) = ann_and_dee()
    id = approved_survey(ann, dee)
    stale = Server.surveys.cancel(Seen.of(sheet(ann, id)), "Moved")
    every_change().make(ann, id)
    expect ann.send(stale) fails e and e.code == "changed_elsewhere"
    expect status(ann, id) is :withdrawn
  })
}

test "nothing changes a canceled survey, not even a new standard or a restart" {
  play(() => {
    ((ann, dee), (_, bo_id)) = (ann_and_dee(), invited("bo"))
    id = approved_snug_survey(ann, dee)
    cancel(ann, id)
    (seen, past) = (Seen.of(sheet(ann, id)), entries(ann, id))

    why = "This survey has been canceled, so nothing can change it."
    expect ann.send(Server.measuring.record_reading(id, :roof_width, 7.52)) fails e
      and e.message == why
    new_notes = Edit.of(seen.value.contents.home, Home { address: "4 Elm Row", notes: "Slate" })
    expect ann.send(Server.measuring.update_home(id, new_notes)) fails e and e.message == why
    for change in Change.all { expect change.make(ann, id) fails e and e.message == why }

    expect submit(ann, id) fails e and e.message == why
    expect approve(dee, id) fails e and e.message == why
    expect send_back(dee, seen.value) fails e and e.message == why
    expect company.redraw(dee, seen) fails e and e.message == why
    expect hand_over(dee, seen.value, bo_id) fails e and e.message == why
    expect ann.send(Server.surveys.delete(seen)) fails e and e.message == why
    expect cancel(ann, id) fails e and e.message == why

    set_edge_clearance(dee, 0.6)
    expect company.redraw(dee, seen) fails e and e.message == why
    if each(false, true) { restart_server() }

    expect dee.send(Server.standards.current()).standard.edge_clearance == 0.6
    expect sheet(ann, id) == seen.value and entries(ann, id) == past
    expect ann.send(Server.surveys.list()).map(it => (it.status, it.certain)) == [(:canceled, 18)]
  })
}

test "of an approval and a deletion that race, just one succeeds" {
  play(() => {
    (ann, dee) = ann_and_dee()
    id = start_survey(ann)
    submit(ann, id)
    seen = Seen.of(sheet(ann, id))
    race((dee, Server.reviews.approve(seen)), (ann, Server.surveys.delete(seen)), statuses => {
      is_kept = not dee.send(Server.surveys.list()).is_empty()
      expect statuses == if is_kept { [200, 403] } else { [404, 200] }
    })
  })
}

test "a canceling and its reason are saved together, even if the server crashes" {
  play(() => {
    (ann, dee) = ann_and_dee()
    id = approved_snug_survey(ann, dee)
    canceling = Server.surveys.cancel(Seen.of(sheet(ann, id)), "Moved")
    _ = simulate(() => ann.post_call(canceling))
    expect (status(ann, id), entries(ann, id).size) is (:approved, 3) | (:canceled, 4)
    expect_kept(ann, id)
  })
}
