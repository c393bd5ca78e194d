// The server's side of listing removed obstacles, and of putting them back.
import calls { Seen }
import tasks
import server/scenarios { TestClient, kill, start }
import ../share/examples { exact_outline, rough_chimney, small_vent }
import ../share/lengths { exactly }
import ../share/roof { Footprint, Obstacle, Outline }
import ./company {
  add_vents, ann_and_dee, approve, cancel, entries, hand_over, put_back, race, remove,
  restart_server, set_edge_clearance, set_outline, sheet, start_survey, status, submit,
  survey_with_chimney, survey_with_vent,
}
import ./main { play }
import ./measuring
import ./people { invited }
import ./reviews
import ./survey { Removal }
import ./surveys

with scenarios

const first_vent = Obstacle { number: 1, kind: :vent, footprint: small_vent }

fn listed(client: TestClient, id: Str) -> List<Int> {
  client.send(Server.surveys.get(id)).removals.map(it => it.obstacle.number)
}

test "a removal is listed once, and outlasts a redraw, a handover and a restart" {
  play(() => {
    ((ann, dee), (bo, bo_id)) = (ann_and_dee(), invited("bo"))
    id = survey_with_vent(ann)
    expect listed(ann, id) == []
    for _ in 0..2 {
      ann.send(Server.measuring.remove_obstacle(id, Seen.of(first_vent)))
    }

    set_edge_clearance(dee, 0.7)
    hand_over(dee, sheet(dee, id), bo_id)
    restart_server()
    expect bo.send(Server.surveys.get(id)).removals
      == [Removal { obstacle: first_vent, corner: :left }]
  })
}

test "the last five removals are listed, newest first" {
  play(() => {
    (ann, _) = ann_and_dee()
    id = start_survey(ann)
    add_vents(ann, id, 7)
    for number in [3, 7, 1, 4, 2] { remove(ann, id, number) }
    expect listed(ann, id) == [2, 4, 1, 7, 3]
    remove(ann, id, 6)
    expect listed(ann, id) == [6, 2, 4, 1, 7]
  })
}

fn on_roof(client: TestClient, id: Str) -> List<Int> {
  sheet(client, id).contents.roof.obstacles.map(it => it.number)
}

// Has `client` try to put an obstacle back, checks that nothing changed, and returns why not.
fn refusal(client: TestClient, adviser: TestClient, id: Str, number: Int) -> Text {
  before = (adviser.send(Server.surveys.get(id)), entries(adviser, id))
  put_back(client, id, number) catch e {
    expect (adviser.send(Server.surveys.get(id)), entries(adviser, id)) == before
    return e.message
  }

  panic("it was put back")
}

test "what's put back has its kind, its ranges and its readings, and the next number" {
  play(() => {
    (ann, _) = ann_and_dee()
    id = survey_with_chimney(ann)
    ann.send(Server.measuring.record_reading(id, :obstacle(1, :across), 1.9))
    remove(ann, id, 1)
    put_back(ann, id, 1)
    footprint = Footprint { ..rough_chimney, across: exactly(1.9) }
    expect sheet(ann, id).contents.roof.obstacles
      == [Obstacle { number: 2, kind: :chimney, footprint }]
    expect listed(ann, id) == []
    expect entries(ann, id)[0].details == [
      "Put back Chimney 1 as Chimney 2: distance from the side 1.9 m, distance from the eaves 2.4–2.6 m, width 0.5–0.6 m, depth 0.5 m",
    ]
  })
}

test "changes that were made since the removal stay" {
  play(() => {
    (ann, _) = ann_and_dee()
    id = survey_with_vent(ann)
    remove(ann, id, 1)
    outline = Outline { ..exact_outline, width: exactly(7.5), shift_up: 0.2 }
    set_outline(ann, id, outline)
    put_back(ann, id, 1)
    expect sheet(ann, id).contents.roof.outline == outline
    expect entries(ann, id)[..2].map(it => it.certain) == [16, 18]
  })
}

test "only its adviser puts one back, which withdraws an approval, and not once it's canceled" {
  play(() => {
    ((ann, dee), (bo, _)) = (ann_and_dee(), invited("bo"))
    id = survey_with_vent(ann)
    remove(ann, id, 1)
    submit(ann, id)
    approve(dee, id)
    expect listed(dee, id) == [1]
    expect refusal(dee, ann, id, 1) == "Only this survey's adviser can do that."
    expect put_back(bo, "no-such-survey", 1) fails e and e.message == refusal(bo, ann, id, 1)

    if each(false, true) {
      cancel(ann, id)
      expect refusal(ann, ann, id, 1) == "This survey has been canceled, so nothing can change it."
      expect listed(ann, id) == [1]
    } else {
      put_back(ann, id, 1)
      expect status(ann, id) is :withdrawn
      expect entries(ann, id)[..2].map(it => (it.event, it.certain))
        == [(:withdrawn, 14), (:approved, 18)]
    }
  })
}

test "one that was pushed off is gone for good, and none goes back on a full roof" {
  play(() => {
    (ann, _) = ann_and_dee()
    id = start_survey(ann)
    add_vents(ann, id, 20)
    for number in 1..=6 { remove(ann, id, number) }
    expect listed(ann, id) == [6, 5, 4, 3, 2]
    put_back(ann, id, 4)
    expect listed(ann, id) == [6, 5, 3, 2] and on_roof(ann, id).last() == 21
    for number in [1, 4, 7, 21, 22, 0] {
      expect refusal(ann, ann, id, number).contains("no longer on the list")
    }

    add_vents(ann, id, 5)
    expect refusal(ann, ann, id, 6) == "A roof can have up to 20 chimneys and vents."
    remove(ann, id, 7)
    put_back(ann, id, 6)
    expect listed(ann, id) == [7, 5, 3, 2] and on_roof(ann, id).last() == 27
  })
}

test "one is only put back while the roof starts at the corner that it was measured from" {
  play(() => {
    (ann, _) = ann_and_dee()
    (left, right) = (exact_outline, Outline { ..exact_outline, corner: :right })
    (first, other) = each((left, right), (right, left))
    id = survey_with_vent(ann, first)
    remove(ann, id, 1)
    set_outline(ann, id, other)
    expect refusal(ann, ann, id, 1)
      == "Vent 1 can't be put back, since it was measured from the {first.corner.name} edge and the starting corner has changed."

    set_outline(ann, id, first)
    put_back(ann, id, 1)
    expect on_roof(ann, id) == [2]
  })
}

test "of three calls at once to put back the same vent, just one is saved" {
  play(() => {
    (ann, _) = ann_and_dee()
    id = survey_with_vent(ann)
    remove(ann, id, 1)
    simulate(only: [], () => {
      replies = tasks.map_index(3, _ => ann.post_call(Server.measuring.put_back(id, 1)))
      expect replies.count(reply => reply.contains("no longer on the list")) == 2
      expect on_roof(ann, id) == [2] and entries(ann, id).map(it => it.certain) == [14, 18, 14, 18]
    })
  })
}

test "an approval that races with putting back never covers the roof with the vent" {
  play(() => {
    (ann, dee) = ann_and_dee()
    id = survey_with_vent(ann)
    remove(ann, id, 1)
    submit(ann, id)
    seen = Seen.of(sheet(dee, id))
    race((dee, Server.reviews.approve(seen)), (ann, Server.measuring.put_back(id, 1)), _ => {
      expect on_roof(ann, id) == [2] and status(ann, id) is :withdrawn | :in_review
    })
  })
}
