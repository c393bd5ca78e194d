// A survey that has ever been approved is kept, and any other can be deleted.
import calls { Edit, Seen }
import server/scenarios { TestClient }
import ../share/contents { Home }
import ./company { ann_and_dee, approved_snug_survey, entries, sheet, submit }
import ./main { play }
import ./measuring
import ./people { invited }
import ./reviews
import ./surveys

with scenarios

fn expect_kept(adviser: TestClient, id: Str) {
  before = entries(adviser, id)
  expect adviser.send(Server.surveys.delete(Seen.of(sheet(adviser, id)))) fails e
    and e.kind is :forbidden
  expect entries(adviser, id) == before
}

test "a survey that has been approved can't be deleted, whatever has become of it since" {
  play(() => {
    ((ann, dee), (bo, bo_id)) = (ann_and_dee(), invited("bo"))
    id = approved_snug_survey(ann, dee)
    expect_kept(ann, id)

    home = sheet(ann, id).contents.home
    _ = ann.send(Server.measuring.update_home(id, Edit.of(home, Home { ..home, notes: "Slate" })))
    expect_kept(ann, id)
    submit(ann, id)
    expect_kept(ann, id)
    dee.send(Server.reviews.send_back(Seen.of(sheet(dee, id)), "Any vents?"))
    expect_kept(ann, id)
    dee.send(Server.surveys.hand_over(Seen.of(sheet(dee, id)), bo_id))
    expect_kept(bo, id)
  })
}
