// The server's side of listing removed obstacles, and of putting them back.
import calls { Seen }
import server/scenarios { TestClient, kill, start }
import ../share/examples { small_vent }
import ../share/roof { Obstacle }
import ./company {
  add_vents, ann_and_dee, remove, set_edge_clearance, sheet, start_survey, survey_with_vent,
}
import ./main { play }
import ./measuring
import ./people { invited }
import ./survey { Removal }
import ./surveys

with scenarios

const first_vent = Obstacle { number: 1, kind: :vent, footprint: small_vent }

fn listed(client: TestClient, id: Str) -> List<Int> {
  client.send(Server.surveys.get(id)).removals.map(it => it.obstacle.number)
}

test "a removal is listed once, and outlasts a redraw, a handover and a restart" {
  play(() => {
    ((ann, dee), (bo, bo_id)) = (ann_and_dee(), invited("bo"))
    id = survey_with_vent(ann)
    expect listed(ann, id) == []
    for _ in 0..2 {
      ann.send(Server.measuring.remove_obstacle(id, Seen.of(first_vent)))
    }

    set_edge_clearance(dee, 0.7)
    dee.send(Server.surveys.hand_over(Seen.of(sheet(dee, id)), bo_id))
    kill()
    start([])
    expect bo.send(Server.surveys.get(id)).removals
      == [Removal { obstacle: first_vent, corner: :left }]
  })
}

test "the last five removals are listed, newest first" {
  play(() => {
    (ann, _) = ann_and_dee()
    id = start_survey(ann)
    add_vents(ann, id, 7)
    for number in [3, 7, 1, 4, 2] { remove(ann, id, number) }
    expect listed(ann, id) == [2, 4, 1, 7, 3]
    remove(ann, id, 6)
    expect listed(ann, id) == [6, 2, 4, 1, 7]
  })
}
