import tasks
import server/scenarios
import ../share/examples { rough_chimney, rough_outline }
import ../share/lengths { exactly }
import ./company { ann_and_dee, every_change, from_left, sheet, start_survey, survey_with_chimney }
import ./main { play }
import ./people { invited }

with scenarios

test "only its adviser can change a survey" {
  play(() => {
    ((ann, dee), (bo, _)) = (ann_and_dee(), invited("bo"))
    id = survey_with_chimney(ann)
    before = sheet(ann, id)
    change = every_change()
    expect change.make(bo, id) fails e and e.kind is :not_found
    expect change.make(dee, id) fails e and e.message == "Only this survey's adviser can do that."
    expect sheet(ann, id) == before

    change.make(ann, id)
    expect sheet(ann, id).contents != before.contents
  })
}

test "an obstacle's number is never reused, so a late edit can't land on another" {
  play(() => {
    (ann, _) = ann_and_dee()
    id = survey_with_chimney(ann)
    first = copy sheet(ann, id).contents.roof.obstacles[0]
    ann.send(Server.measuring.remove_obstacle(id, Seen.of(first)))
    ann.send(Server.measuring.add_obstacle(id, :chimney, from_left, rough_chimney))

    ann.send(Server.measuring.remove_obstacle(id, Seen.of(first)))
    moved = Edit.of(rough_chimney, Footprint { ..rough_chimney, up: exactly(1) })
    expect ann.send(Server.measuring.update_obstacle(id, 1, moved)) fails e and e.message == removed
    expect sheet(ann, id).contents.roof.obstacles == [Obstacle { ..first, number: 2 }]
  })
}

test "a removal, an edit and a reading each find their own obstacle among several" {
  play(() => {
    (ann, _) = ann_and_dee()
    id = survey_with_chimney(ann)
    for _ in 0..3 {
      ann.send(Server.measuring.add_obstacle(id, :vent, from_left, rough_chimney))
    }

    second = copy sheet(ann, id).contents.roof.obstacles[1]
    ann.send(Server.measuring.remove_obstacle(id, Seen.of(second)))
    moved = Footprint { ..rough_chimney, up: exactly(1) }
    _ = ann.send(Server.measuring.update_obstacle(id, 3, Edit.of(rough_chimney, moved)))
    ann.send(Server.measuring.record_reading(id, :obstacle(4, :width), 0.55))

    measured = Footprint { ..rough_chimney, width: exactly(0.55) }
    expect sheet(ann, id).contents.roof.obstacles.map(it => (it.number, it.footprint))
      == [(1, rough_chimney), (3, moved), (4, measured)]
  })
}

test "an obstacle that has changed isn't overwritten or removed from a screen that's behind" {
  play(() => {
    (ann, _) = ann_and_dee()
    id = survey_with_chimney(ann)
    seen = copy sheet(ann, id).contents.roof.obstacles[0]
    lower = Edit.of(rough_chimney, Footprint { ..rough_chimney, up: exactly(1) })
    higher = Edit.of(rough_chimney, Footprint { ..rough_chimney, up: exactly(4) })
    _ = ann.send(Server.measuring.update_obstacle(id, 1, lower))
    expect ann.send(Server.measuring.update_obstacle(id, 1, higher)) fails e
      and e.code == "changed_elsewhere"
    expect ann.send(Server.measuring.remove_obstacle(id, Seen.of(seen))) fails e
      and e.code == "changed_elsewhere"
  })
}

test "the starting corner is fixed once anything is measured from it" {
  play(() => {
    (ann, _) = ann_and_dee()
    flip = Edit.of(rough_outline, Outline { ..rough_outline, corner: :right })
    expect ann.send(Server.measuring.update_outline(start_survey(ann), flip)).corner is :right
    expect ann.send(Server.measuring.update_outline(survey_with_chimney(ann), flip)) fails e
      and e.message.contains("obstacles are measured from it")
  })
}

test "of 25 vents that are added at once, 20 are saved, each with its own number" {
  play(() => {
    (ann, _) = ann_and_dee()
    id = start_survey(ann)
    adding = Server.measuring.add_obstacle(id, :vent, from_left, rough_chimney)
    replies = tasks.map_index(25, _ => ann.post_call(adding))
    expect replies.count(reply => reply.contains("up to 20 chimneys and vents")) == 5
    expect sheet(ann, id).contents.roof.obstacles.map(it => it.number)
      == List.filled_by(20, i => i + 1)
  })
}
