// The people, surveys and calls that the scenes share. page.tests has the helpers for a page, and
// share/examples.tests works out the example roof by hand.
import calls { Edit, ExportCall, Seen }
import tasks
import server/scenarios { TestClient }
import ../share/contents { Home }
import ../share/examples { exact_outline, plain_standard, rough_chimney, rough_outline, small_vent }
import ../share/lengths { Range, exactly }
import ../share/roof { Corner, Footprint, Layout, Obstacle, Outline }
import ../share/standard { Clearance, Standard }
import ../share/status { Status }
import ../share/tallies { Tally }
import ./history { ShownEntry }
import ./measuring
import ./people { invited }
import ./reviews
import ./standards
import ./surveys { Sheet }

// Returns Ann, who is an adviser, and Dee, a designer who has set the standard.
pub fn ann_and_dee() -> (TestClient, TestClient) {
  ((ann, _), (dee, _)) = (invited("ann"), invited("dee", :designer))
  set_standard(dee, plain_standard)
  (ann, dee)
}

pub fn set_standard(designer: TestClient, standard: Standard) {
  before = designer.send(Server.standards.current()).standard
  _ = designer.send(Server.standards.set(Edit.of(before, standard)))
}

pub fn set_edge_clearance(designer: TestClient, edge_clearance: Clearance) {
  set_standard(designer, Standard { ..plain_standard, edge_clearance })
}

// Returns the id of a new survey, which has 15 certain panels and 3 doubtful ones.
pub fn start_survey(adviser: TestClient, address: Str = "4 Elm Row") -> Text {
  adviser.send(Server.surveys.start(address, rough_outline))
}

pub fn start_roof(adviser: TestClient, outline: Outline) -> Text {
  adviser.send(Server.surveys.start("4 Elm Row", outline))
}

// The example roof's starting corner.
pub const from_left = Seen.of(Corner.left)

// This one has 13 certain panels and 4 doubtful ones.
pub fn survey_with_chimney(adviser: TestClient, address: Str = "4 Elm Row") -> Text {
  id = start_survey(adviser, address)
  adviser.send(Server.measuring.add_obstacle(id, :chimney, from_left, rough_chimney))
  id
}

// With the usual outline, this has 14 certain panels, where portrait (0.2, 0.2) has 17.
pub fn survey_with_vent(adviser: TestClient, outline: Outline = exact_outline) -> Text {
  id = start_roof(adviser, outline)
  adviser.send(Server.measuring.add_obstacle(id, :vent, Seen.of(outline.corner), small_vent))
  id
}

pub const offer_of_17 = Tally {
  layout: Layout { orientation: :portrait, along: 0.2, up: 0.2 },
  certain: 17,
  doubtful: 0,
}

pub fn take_offer(client: TestClient, seen: Sheet, offer: Tally = offer_of_17) {
  client.send(Server.measuring.take_offer(Seen.of(seen), Seen.of(offer)))
}

pub fn set_outline(adviser: TestClient, id: Str, outline: Outline) {
  change = Edit.of(sheet(adviser, id).contents.roof.outline, outline)
  _ = adviser.send(Server.measuring.update_outline(id, change))
}

pub fn remove(adviser: TestClient, id: Str, number: Int) {
  obstacle = sheet(adviser, id).contents.roof.obstacles.first_where(it => it.number == number)
    else panic("it isn't on the roof")
  adviser.send(Server.measuring.remove_obstacle(id, Seen.of(obstacle)))
}

pub fn put_back(client: TestClient, id: Str, number: Int) {
  client.send(Server.measuring.put_back(id, number))
}

// They're measured from whichever corner the roof starts at.
pub fn add_vents(adviser: TestClient, id: Str, count: Int) {
  corner = Seen.of(sheet(adviser, id).contents.roof.outline.corner)
  for _ in 0..count {
    adviser.send(Server.measuring.add_obstacle(id, :vent, corner, small_vent))
  }
}

pub fn approved_survey(
  adviser: TestClient,
  designer: TestClient,
  address: Str = "4 Elm Row",
) -> Text {
  id = survey_with_chimney(adviser, address)
  submit(adviser, id)
  approve(designer, id)
  id
}

// This roof has just enough room for 6 × 3 certain panels, and has no doubtful ones.
pub fn approved_snug_survey(adviser: TestClient, designer: TestClient) -> Text {
  id = start_roof(adviser, Outline { width: Range(7.5, 7.55), slope: exactly(5.8) })
  submit(adviser, id)
  approve(designer, id)
  id
}

pub fn submit(client: TestClient, id: Str) {
  client.send(Server.reviews.submit(Seen.of(sheet(client, id))))
}

pub fn approve(client: TestClient, id: Str) {
  client.send(Server.reviews.approve(Seen.of(sheet(client, id))))
}

pub fn send_back(client: TestClient, seen: Sheet, request: Str = "Any vents?") {
  client.send(Server.reviews.send_back(Seen.of(seen), request))
}

pub fn hand_over(client: TestClient, seen: Sheet, adviser_id: Str) {
  client.send(Server.surveys.hand_over(Seen.of(seen), adviser_id))
}

pub fn redraw(client: TestClient, seen: Seen<Sheet>) {
  current = client.send(Server.standards.current()).standard
  client.send(Server.standards.redraw(seen, Seen.of(some(current))))
}

pub fn cancel(client: TestClient, id: Str) {
  client.send(Server.surveys.cancel(Seen.of(sheet(client, id)), "Customer moved house"))
}

pub fn expect_kept(adviser: TestClient, id: Str) {
  before = entries(adviser, id)
  expect adviser.send(Server.surveys.delete(Seen.of(sheet(adviser, id)))) fails e
    and e.kind is :forbidden
  expect entries(adviser, id) == before
}

// Each kind of change that an adviser can make to `survey_with_chimney`.
pub type Change = reading | address | outline | new_obstacle | obstacle | removal

// The test is run once for each.
pub fn every_change() -> Change { Change.all[each(0..Change.all.size)] }

pub fn Change.make(self, client: TestClient, id: Str) {
  match self {
    :reading => client.send(Server.measuring.record_reading(id, :roof_width, 7.6))
    :address => {
      change = Edit.of(Home { address: "4 Elm Row" }, Home { address: "6 Elm Row" })
      _ = client.send(Server.measuring.update_home(id, change))
    }
    :outline => {
      change = Edit.of(rough_outline, Outline { ..rough_outline, slope: Range(5.801, 6.2) })
      _ = client.send(Server.measuring.update_outline(id, change))
    }
    :new_obstacle => client.send(Server.measuring.add_obstacle(id, :vent, from_left, rough_chimney))
    :obstacle => {
      change = Edit.of(rough_chimney, Footprint { ..rough_chimney, across: Range(1.8, 1.9) })
      _ = client.send(Server.measuring.update_obstacle(id, 1, change))
    }
    :removal => {
      chimney = Obstacle { number: 1, kind: :chimney, footprint: rough_chimney }
      client.send(Server.measuring.remove_obstacle(id, Seen.of(chimney)))
    }
  }
}

pub fn sheet(client: TestClient, id: Str) -> Sheet { client.send(Server.surveys.get(id)).sheet }

pub fn status(client: TestClient, id: Str) -> Status { client.send(Server.surveys.get(id)).status }

// The newest is first.
pub fn entries(client: TestClient, id: Str) -> List<ShownEntry> {
  client.send(Server.history.of_survey(id, 1)).entries
}

pub fn restart_server() {
  scenarios.kill()
  scenarios.start([])
}

// Sends two people's calls at once, in many orders. After each, `check` gets the replies' statuses.
pub fn race<A: Owned, B: Owned>(
  first: (TestClient, ExportCall<A>),
  second: (TestClient, ExportCall<B>),
  check: fn([Int]),
) {
  simulate(only: [], () => {
    replies = tasks.map_index(2, i => {
      if i == 0 { first.0.post_call(first.1) } else { second.0.post_call(second.1) }
    })

    check(replies.map(it => it.status()))
  })
}
