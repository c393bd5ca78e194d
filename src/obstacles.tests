// Adding, editing and removing chimneys and vents.
import calls { Edit, Seen }
import tasks
import test_tabs { css }
import server/scenarios
import ../share/examples { rough_chimney }
import ../share/lengths { exactly }
import ../share/roof { Footprint, Obstacle }
import ./company { ann_and_dee, from_left, sheet, start_survey, survey_with_chimney }
import ./drawing { place }
import ./main { play }
import ./measuring
import ./page { card_values, counts, let_retries_finish, type_chimney }

with scenarios, test_tabs

test "a chimney is added once, whatever the network does, and is drawn where it might be" {
  play(() => {
    (ann, _) = ann_and_dee()
    tab = ann.open_tab("/surveys/{start_survey(ann)}")
    type_chimney(tab)
    expect tab.texts(css("dialog .counts strong")) == ["13", "4"]
    tab.set_network(each(:ok, :lost_request(1), :lost_reply(1), :repeat(5s)))
    tab.click("Save")
    let_retries_finish()

    expect counts(tab) == "13 certain, 4 doubtful"
    expect card_values(tab)
      == "7–8 m, 5.8–6.2 m, bottom left, portrait, 0 m, 0 m, 1.8–2.1 m, 2.4–2.6 m, 0.5–0.6 m, 0.5 m"
    expect place(tab, ".obstacle") == "1.95 2.5 0.55 0.5"
    expect place(tab, ".clearance + .maybe") == "1.8 2.4 0.9 0.7"
    expect place(tab, ".clearance") == "1.6 2.2 1.3 1.1"
  })
}

test "an obstacle's number is never reused, so a late edit can't land on another" {
  play(() => {
    (ann, _) = ann_and_dee()
    id = survey_with_chimney(ann)
    first = copy sheet(ann, id).contents.roof.obstacles[0]
    ann.send(Server.measuring.remove_obstacle(id, Seen.of(first)))
    ann.send(Server.measuring.add_obstacle(id, :chimney, from_left, rough_chimney))

    ann.send(Server.measuring.remove_obstacle(id, Seen.of(first)))
    moved = Edit.of(rough_chimney, Footprint { ..rough_chimney, up: exactly(1) })
    expect ann.send(Server.measuring.update_obstacle(id, 1, moved)) fails e
      and e.message == "That chimney or vent has been removed."
    expect sheet(ann, id).contents.roof.obstacles == [Obstacle { ..first, number: 2 }]
  })
}

test "a removal, an edit and a reading each find their own obstacle among several" {
  play(() => {
    (ann, _) = ann_and_dee()
    id = survey_with_chimney(ann)
    for _ in 0..3 {
      ann.send(Server.measuring.add_obstacle(id, :vent, from_left, rough_chimney))
    }

    second = copy sheet(ann, id).contents.roof.obstacles[1]
    ann.send(Server.measuring.remove_obstacle(id, Seen.of(second)))
    moved = Footprint { ..rough_chimney, up: exactly(1) }
    _ = ann.send(Server.measuring.update_obstacle(id, 3, Edit.of(rough_chimney, moved)))
    ann.send(Server.measuring.record_reading(id, :obstacle(4, :width), 0.55))

    measured = Footprint { ..rough_chimney, width: exactly(0.55) }
    expect sheet(ann, id).contents.roof.obstacles.map(it => (it.number, it.footprint))
      == [(1, rough_chimney), (3, moved), (4, measured)]
  })
}

test "an obstacle that has changed isn't overwritten or removed from a screen that's behind" {
  play(() => {
    (ann, _) = ann_and_dee()
    id = survey_with_chimney(ann)
    seen = copy sheet(ann, id).contents.roof.obstacles[0]
    lower = Edit.of(rough_chimney, Footprint { ..rough_chimney, up: exactly(1) })
    higher = Edit.of(rough_chimney, Footprint { ..rough_chimney, up: exactly(4) })
    _ = ann.send(Server.measuring.update_obstacle(id, 1, lower))
    expect ann.send(Server.measuring.update_obstacle(id, 1, higher)) fails e
      and e.code == "changed_elsewhere"
    expect ann.send(Server.measuring.remove_obstacle(id, Seen.of(seen))) fails e
      and e.code == "changed_elsewhere"
  })
}

test "of 25 vents that are added at once, 20 are saved, each with its own number" {
  play(() => {
    (ann, _) = ann_and_dee()
    id = start_survey(ann)
    adding = Server.measuring.add_obstacle(id, :vent, from_left, rough_chimney)
    replies = tasks.map_index(25, _ => ann.post_call(adding))
    expect replies.count(reply => reply.contains("up to 20 chimneys and vents")) == 5
    expect sheet(ann, id).contents.roof.obstacles.map(it => it.number)
      == List.filled_by(20, i => i + 1)
  })
}
