// A survey that has ever been approved is kept, and its adviser can delete any other.
import calls { Edit, Seen }
import test_tabs { css }
import server/scenarios
import ../share/contents { Home }
import ./company {
  ann_and_dee, approved_snug_survey, cancel, entries, expect_kept, hand_over, race, send_back,
  sheet, start_survey, status, submit,
}
import ./main { play }
import ./measuring
import ./people { invited }
import ./reviews
import ./surveys

with scenarios, test_tabs

test "only its adviser can delete a survey" {
  play(() => {
    (ann, dee) = ann_and_dee()
    deleting = Server.surveys.delete(Seen.of(sheet(ann, start_survey(ann))))
    expect dee.send(deleting) fails e and e.kind is :forbidden
    ann.send(deleting)
    expect dee.send(Server.surveys.list()).is_empty()
  })
}

test "a survey that has been approved can't be deleted, whatever has become of it since" {
  play(() => {
    ((ann, dee), (bo, bo_id)) = (ann_and_dee(), invited("bo"))
    id = approved_snug_survey(ann, dee)
    expect_kept(ann, id)

    home = sheet(ann, id).contents.home
    _ = ann.send(Server.measuring.update_home(id, Edit.of(home, Home { ..home, notes: "Slate" })))
    expect_kept(ann, id)
    submit(ann, id)
    expect_kept(ann, id)
    send_back(dee, sheet(dee, id))
    expect_kept(ann, id)
    hand_over(dee, sheet(dee, id), bo_id)
    expect_kept(bo, id)
    cancel(bo, id)
    expect status(bo, id) is :canceled
  })
}

test "a survey that was never approved can be deleted, but not canceled" {
  play(() => {
    (ann, dee) = ann_and_dee()
    (kept, id) = (approved_snug_survey(ann, dee), start_survey(ann))
    submit(ann, id)
    send_back(dee, sheet(dee, id))
    expect cancel(ann, id) fails e
      and e.message == "A survey that was never approved can't be canceled. Delete it instead."

    ann.send(Server.surveys.delete(Seen.of(sheet(ann, id))))
    expect dee.send(Server.surveys.list()).map(it => it.id) == [kept]
    expect entries(dee, id) fails e and e.kind is :not_found
  })
}

test "of an approval and a deletion that race, just one succeeds" {
  play(() => {
    (ann, dee) = ann_and_dee()
    id = start_survey(ann)
    submit(ann, id)
    seen = Seen.of(sheet(ann, id))
    race((dee, Server.reviews.approve(seen)), (ann, Server.surveys.delete(seen)), statuses => {
      is_kept = not dee.send(Server.surveys.list()).is_empty()
      expect statuses == if is_kept { [200, 403] } else { [404, 200] }
    })
  })
}

test "deleting a survey goes back to the list" {
  play(() => {
    (ann, _) = ann_and_dee()
    tab = ann.open_tab("/surveys/{start_survey(ann)}")
    tab.click("More")
    tab.click("Delete survey")
    tab.click("Delete")
    expect tab.address() == "/" and tab.has_text(css(".empty"), "There are no surveys yet.")
  })
}
