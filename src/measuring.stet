// The changes that an adviser makes to their survey.
import calls { Edit, Seen }
import server/backend { Tx, User }
import ../share/contents { Contents, Home }
import ../share/guarantees { certain_count, is_narrower_footprint, is_narrower_outline }
import ../share/layouts
import ../share/lengths { Length }
import ../share/measurements { Measurement }
import ../share/roof { Corner, Footprint, Kind, Layout, Obstacle, Outline, Roof, max_obstacles }
import ../share/tallies { Tally, certain_in }
import ./access
import ./changes
import ./saving
import ./state { State }
import ./survey { Removal, Survey, max_removals }
import ./surveys { Sheet }

const removed = "That chimney or vent has been removed."
const unlisted = "That chimney or vent is no longer on the list. It has been put back, or later removals pushed it off."

spec fn differ_only_in_obstacles(was: Contents, now: Contents) -> Bool {
  now == Contents { ..was, roof: Roof { ..was.roof, obstacles: now.roof.obstacles } }
}

// A reading that's outside its range may well be a slip, and could cost panels that were certain.
export mutation record_reading(
  user: User,
  edit db: State,
  edit tx: Tx,
  id: Text,
  measurement: Measurement,
  reading: Length,
) {
  // The survey's adviser can enter any reading that's within its range, until it's canceled.
  claim succeeds
    == ((old db).surveys.row(id)?.owner == user.id
      and (old db).saved(id)?.status != :canceled
      and (old db).saved(id)?.contents is some(was)
      and measurement.pinned_in(was.roof, reading) is not none)

  // That reading is all that changes, and it never lowers the count.
  claim if succeeds {
    (old db).saved(id)?.contents is some(was)
      and db.saved(id)?.contents is some(now)
      and measurement.pinned_in(was.roof, reading) == now.roof
      and now == Contents { ..was, roof: now.roof }
      and certain_count(now) >= certain_count(was)
  }

  opened = access.survey_to(:change, db, user, id)
  roof = opened.survey.contents.roof
  range = measurement.range_in(roof) else fail calls.invalid(removed)
  pinned = measurement.pinned_in(roof, reading) else {
    advice = "Check the reading, or edit the range if that was wrong."
    fail calls.invalid("That's outside {range.label()}. {advice}", field: "reading")
  }

  saving.revise_roof(edit db, edit tx, opened, pinned)
}

export mutation update_home(
  user: User,
  edit db: State,
  edit tx: Tx,
  id: Text,
  change: Edit<Home>,
) -> Home {
  opened = access.survey_to(:change, db, user, id)
  home = change.over(opened.survey.contents.home)
  saving.revise(edit db, edit tx, opened, Contents { ..opened.survey.contents, home })
  home
}

export mutation update_outline(
  user: User,
  edit db: State,
  edit tx: Tx,
  id: Text,
  change: Edit<Outline>,
) -> Outline {
  // It saves the outline that was sent, and a narrower one never lowers the count.
  claim if succeeds {
    (old db).saved(id)?.contents is some(was)
      and db.saved(id)?.contents is some(now)
      and result == change.over(was.roof.outline)
      and now == Contents { ..was, roof: Roof { ..was.roof, outline: result } }
      and if is_narrower_outline(result, was.roof.outline) {
        certain_count(now) >= certain_count(was)
      }
  }

  opened = access.survey_to(:change, db, user, id)
  var roof = copy opened.survey.contents.roof
  outline = change.over(roof.outline)

  // Each obstacle would jump to the other side of the roof, and panels would be drawn on the real
  // one.
  if outline.corner != roof.outline.corner and not roof.obstacles.is_empty() {
    fail calls.invalid("The starting corner can't change, since obstacles are measured from it.")
  }

  roof.outline = outline
  saving.revise_roof(edit db, edit tx, opened, roof)
  outline
}

// `offer` is the one that the adviser was shown. It's only compared with the server's own.
export mutation take_offer(
  user: User,
  edit db: State,
  edit tx: Tx,
  seen: Seen<Sheet>,
  offer: Seen<Tally>,
) {
  // It saves the survey that the adviser saw, with only its layout changed. That has exactly the
  // count that they were shown, and no compared layout has more.
  spec was = seen.value.contents
  claim if succeeds {
    (old db).saved(seen.value.id)?.contents == was
      and db.saved(seen.value.id)?.contents is some(now)
      and now == Contents { ..was, roof: was.roof.with_layout(offer.value.layout) }
      and certain_count(now) == offer.value.certain
  }

  claim if succeeds {
    (old db).saved(seen.value.id)?.contents is some(before) and every layout: Layout {
      if layouts.is_compared(layout, before.roof, before.standard) {
        certain_in(before.roof, before.standard, layout) <= offer.value.certain
      }
    }
  }

  opened = surveys.as_seen(:change, db, user, seen)
  roof = opened.survey.contents.roof
  best = layouts.compare(roof, opened.survey.contents.standard).offer
    else fail calls.invalid("No other layout has more certain panels.")
  offer.check_unchanged(best)
  saving.revise_roof(edit db, edit tx, opened, roof.with_layout(best.layout))
}

// `corner` is the one that the adviser measured from.
export mutation add_obstacle(
  user: User,
  edit db: State,
  edit tx: Tx,
  id: Text,
  kind: Kind,
  corner: Seen<Corner>,
  footprint: Footprint,
) {
  // It's never saved on the other side of the roof from where it was measured.
  claim if succeeds { db.saved(id)?.contents.roof.outline.corner == corner.value }

  // It adds the obstacle that was sent, and keeps the rest.
  claim if succeeds {
    (old db).saved(id)?.contents is some(was)
      and db.saved(id)?.contents is some(now)
      and now.roof.obstacles.last() is some(added)
      and now.roof.obstacles
        == was.roof.obstacles + [Obstacle { number: added.number, kind, footprint }]
      and differ_only_in_obstacles(was, now)
  }

  var opened = access.survey_to(:change, db, user, id)
  var roof = copy opened.survey.contents.roof
  corner.check_unchanged(roof.outline.corner)
  _ = add_next(edit roof, edit opened.survey.obstacles_added, kind, footprint)
  saving.revise_roof(edit db, edit tx, opened, roof)
}

// Adds an obstacle with the next number, and returns it.
fn add_next(edit roof: Roof, edit last_number: Int, kind: Kind, footprint: Footprint) -> Obstacle {
  if roof.obstacles.size >= max_obstacles {
    fail calls.invalid("A roof can have up to {max_obstacles} chimneys and vents.")
  }

  last_number += 1
  added = Obstacle { number: last_number, kind, footprint }
  roof.obstacles.push(added)
  added
}

export mutation update_obstacle(
  user: User,
  edit db: State,
  edit tx: Tx,
  id: Text,
  number: Int,
  change: Edit<Footprint>,
) -> Footprint {
  // It saves the ranges that were sent, for that obstacle alone. Narrower ones never lower the
  // count.
  claim if succeeds {
    (old db).saved(id)?.contents is some(was)
      and db.saved(id)?.contents is some(now)
      and was.roof.index_of(number) is some(at)
      and result == change.over(was.roof.obstacles[at].footprint)
      and now.roof.obstacles == was.roof.obstacles.with_item_at(at, Obstacle {
        ..was.roof.obstacles[at],
        footprint: result,
      })
      and differ_only_in_obstacles(was, now)
      and if is_narrower_footprint(result, was.roof.obstacles[at].footprint) {
        certain_count(now) >= certain_count(was)
      }
  }

  opened = access.survey_to(:change, db, user, id)
  var roof = copy opened.survey.contents.roof
  index = roof.index_of(number) else fail calls.invalid(removed)
  footprint = change.over(roof.obstacles[index].footprint)
  roof.obstacles[index].footprint = footprint
  saving.revise_roof(edit db, edit tx, opened, roof)
  footprint
}

export mutation remove_obstacle(
  user: User,
  edit db: State,
  edit tx: Tx,
  id: Text,
  seen: Seen<Obstacle>,
) {
  // It removes the obstacle that the adviser saw, and no other.
  claim if succeeds {
    (old db).saved(id)?.contents is some(was)
      and db.saved(id)?.contents is some(now)
      and differ_only_in_obstacles(was, now)
      and match was.roof.index_of(seen.value.number) {
        some(at) => was.roof.obstacles[at] == seen.value
          and now.roof.obstacles == was.roof.obstacles.without(at)
        none => now == was
      }
  }

  // That goes first on the list, just as it was, and is followed by the newest four of the rest.
  // The 4 is kept apart from `max_removals` on purpose, so that a slip in that fails the proof.
  claim if succeeds {
    (old db).saved(id) is some(was)
      and db.saved(id) is some(now)
      and now.removals
        == if was.contents.roof.index_of(seen.value.number) is none {
          was.removals
        } else {
          [Removal { obstacle: seen.value, corner: was.contents.roof.outline.corner }]
            + was.removals[..min(4, was.removals.size)]
        }
  }

  var opened = access.survey_to(:change, db, user, id)
  var roof = copy opened.survey.contents.roof
  index = roof.index_of(seen.value.number) else return
  seen.check_unchanged(roof.obstacles[index])
  removal = Removal { obstacle: roof.obstacles.remove(index), corner: roof.outline.corner }
  spec listed = opened.survey.removals
  opened.survey.removals.truncate(max_removals - 1)
  opened.survey.removals.insert(0, removal)
  prove if opened.survey.contents.roof.has_distinct_numbers() {
    roof.has_distinct_numbers() and roof.index_of(removal.obstacle.number) is none
  }

  prove opened.survey.contents.roof.obstacles.has(removal.obstacle)
  prove opened.survey.removals.all(it => it == removal or listed.has(it))
  saving.revise_roof(edit db, edit tx, opened, roof)
}

// `number` is the one that the obstacle had. It's never used again, so it names just one removal.
export mutation put_back(user: User, edit db: State, edit tx: Tx, id: Text, number: Int) {
  // Until the survey is canceled, its adviser can put back any that's listed, if the roof has room
  // and starts at the same corner. So it's never drawn on the other side from where it was.
  // The 20 is kept apart from `max_obstacles` on purpose, so that a slip in that fails the proof.
  claim succeeds
    == ((old db).surveys.row(id)?.owner == user.id
      and (old db).saved(id) is some(was)
      and was.status is not :canceled
      and was.removal(number)?.corner == was.contents.roof.outline.corner
      and was.contents.roof.obstacles.size < 20)

  // It comes back as it's listed, with the next number, and leaves the list. The rest stay.
  claim if succeeds {
    (old db).saved(id) is some(was)
      and db.saved(id) is some(now)
      and was.removal(number) is some(listed)
      and now.contents.roof.obstacles
        == was.contents.roof.obstacles
          + [Obstacle { ..listed.obstacle, number: was.obstacles_added + 1 }]
      and differ_only_in_obstacles(was.contents, now.contents)
      and now.removals == was.removals.filter(it => it.obstacle.number != number)
  }

  var opened = access.survey_to(:change, db, user, id)
  var roof = copy opened.survey.contents.roof
  Removal { obstacle, corner } = opened.survey.removal(number) else fail calls.invalid(unlisted)

  // It would land on the other side of the roof, and panels would be drawn on the real one.
  if corner != roof.outline.corner {
    fail calls.invalid(
      "{obstacle.name()} can't be put back, since it was measured from the {corner.name} edge and the starting corner has changed."
    )
  }

  added = add_next(edit roof, edit opened.survey.obstacles_added, obstacle.kind, obstacle.footprint)
  opened.survey.removals.retain(it => it.obstacle.number != number)
  contents = Contents { ..opened.survey.contents, roof }
  saving.revise_as(edit db, edit tx, opened, contents, [changes.put_back(obstacle, added)])
}
