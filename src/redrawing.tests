// A survey moves to the current standard when that's saved, or when a designer redraws it.
import calls { Edit, Seen }
import test_tabs { BrowserTab, css }
import server/scenarios { TestClient, wait }
import ../share/examples { exact_outline, plain_standard }
import ../share/lengths { exactly }
import ../share/roof { Outline }
import ../share/standard { Standard }
import ./account { signed_in }
import ./company {
  Change, ann_and_dee, approve, approved_snug_survey, approved_survey, entries, hand_over, race,
  redraw, set_edge_clearance, set_outline, set_standard, sheet, start_roof, start_survey, status,
  submit, survey_with_vent,
}
import ./main { play }
import ./measuring
import ./page { counts, let_pages_catch_up, let_retries_finish, offered }
import ./people { invited }
import ./reviews
import ./standards

with scenarios, test_tabs

// ## When the standard is saved

// With this, the example roof's sixth column needs only 6.9 m, and the seventh needs 8 m.
const tighter = Standard { ..plain_standard, edge_clearance: 0.2 }

test "a new standard redraws a survey in review, so it has to be looked at again" {
  play(() => {
    (ann, dee) = ann_and_dee()
    id = start_survey(ann)
    submit(ann, id)
    approval = Server.reviews.approve(Seen.of(sheet(dee, id)))
    set_standard(dee, tighter)
    expect counts(ann.open_tab("/surveys/{id}")) == "18 certain, 3 doubtful"
    expect dee.send(approval) fails e and e.code == "changed_elsewhere"
  })
}

test "saving the standard as it is redraws a survey that has lost its approval since" {
  play(() => {
    (ann, dee) = ann_and_dee()
    (changed, untouched) = (approved_survey(ann, dee), approved_survey(ann, dee))
    stricter = Standard { ..plain_standard, edge_clearance: 1 }
    set_standard(dee, stricter)
    Change.reading.make(ann, changed)

    tab = invited("eve", :designer).0.open_tab("/standard")
    expect tab.is_visible("Saving redraws every survey that isn't approved or canceled.")
    tab.click("Save standard")
    expect sheet(dee, changed).contents.standard == stricter
    expect status(dee, untouched) is :approved
    expect dee.send(Server.standards.current()).set_by?.name == "dee"
  })
}

// ## When a designer asks

test "an approved survey keeps its standard until a designer redraws it" {
  play(() => {
    (ann, dee) = ann_and_dee()
    id = approved_survey(ann, dee)
    set_standard(dee, tighter)
    van = ann.open_tab("/surveys/{id}")
    expect counts(van) == "13 certain, 4 doubtful" and van.is_visible("Approved")
    expect van.is_visible("This is drawn with an older panel standard.")
    expect not van.is_visible("Use the current standard")
    expect redraw(ann, Seen.of(sheet(ann, id))) fails e
      and e.message == "Only a designer can do that."

    office = dee.open_tab("/surveys/{id}")
    office.click("Use the current standard")
    office.click("Redraw")
    expect status(dee, id) is :withdrawn and sheet(dee, id).contents.standard == tighter
    expect not office.is_visible("This is drawn with an older panel standard.")
  })
}

test "the designer is offered the redraw, and can approve the new drawing at once" {
  play(() => {
    (ann, dee) = ann_and_dee()
    id = approved_snug_survey(ann, dee)
    set_edge_clearance(dee, 0.6)
    ann.send(Server.measuring.record_reading(id, :roof_width, 7.52))
    submit(ann, id)
    stale = Server.reviews.approve(Seen.of(sheet(dee, id)))

    office = dee.open_tab("/surveys/{id}")
    expect counts(office) == "18 certain, 0 doubtful" and not office.is_visible("Approve")
    expect office.is_visible("It can't be approved until a designer redraws it.")
    office.click("Use the current standard")
    expect counts(office) == "10 certain, 0 doubtful" and office.is_visible("In review")
    expect office.count(css(".alert")) == 1
    expect offered(office) == "landscape (0, 0) has 16 certain panels, against 10 now."
    expect dee.send(stale) fails e and e.code == "changed_elsewhere"

    office.click("Approve")
    office.click("Approve anyway")
    office.click("Surveys")
    expect office.texts(css(".stats dd")) == ["0", "0", "1", "10"]
  })
}

// ## Only with the standard that the designer was shown

// The roof has 18 certain panels on the first of these, and 10 on the second.
const harmless = Standard { ..plain_standard, obstacle_clearance: 0.3 }
const costly = Standard { ..harmless, edge_clearance: 1 }

const refusal =
  "The standard has changed, so nothing was redrawn. Check the new sizes and counts first."

// Returns Dee, Eve, and the id of Ann's survey, which is approved with 18.
fn approved_roof() -> (TestClient, TestClient, Text) {
  ((ann, dee), (eve, _)) = (ann_and_dee(), invited("eve", :designer))
  id = start_roof(ann, exact_outline)
  submit(ann, id)
  approve(dee, id)
  (dee, eve, id)
}

fn is_asking(tab: BrowserTab) -> Bool { tab.is_visible(css("dialog.confirm")) }

fn redraw_on(tab: BrowserTab) {
  tab.click("Use the current standard")
  tab.click("Redraw")
}

test "a redraw is refused if the standard changes while it's being confirmed, or is on its way" {
  play(() => {
    (dee, eve, id) = approved_roof()
    set_standard(dee, harmless)
    (tab, past) = (dee.open_tab("/surveys/{id}"), entries(dee, id))
    expect tab.is_visible("Certain panels: 18 here, 18 on the current standard")
    tab.click("Use the current standard")
    is_late = each(false, true)
    if is_late {
      tab.set_network(:late_request(5s))
      tab.click("Redraw")
    }

    set_standard(eve, costly)
    let_pages_catch_up()
    if not is_late { tab.click("Redraw") }
    expect status(dee, id) is :approved and entries(dee, id) == past
    expect tab.has_text(css("body"), refusal) and counts(tab) == "18 certain, 0 doubtful"
    expect tab.is_visible("Certain panels: 18 here, 10 on the current standard")

    tab.set_network(:ok)
    redraw_on(tab)
    expect status(dee, id) is :withdrawn and counts(tab) == "10 certain, 0 doubtful"
  })
}

test "backing out of a redraw changes nothing, and doesn't use up the stop" {
  play(() => {
    ((ann, dee), (eve, _)) = (ann_and_dee(), invited("eve", :designer))
    id = survey_with_vent(ann)
    submit(ann, id)
    approve(dee, id)
    set_edge_clearance(dee, 0.6)
    tab = dee.open_tab("/surveys/{id}")
    before = (sheet(dee, id), entries(dee, id))

    tab.click("Use the current standard")
    set_edge_clearance(eve, 0.7)
    let_pages_catch_up()
    tab.click("Cancel")
    expect (sheet(dee, id), entries(dee, id)) == before

    redraw_on(tab)
    expect tab.has_text(css("body"), refusal) and (sheet(dee, id), entries(dee, id)) == before
    expect status(dee, id) is :approved and counts(tab) == "14 certain, 0 doubtful"
    redraw_on(tab)
    expect status(dee, id) is :withdrawn and counts(tab) == "17 certain, 0 doubtful"
  })
}

test "a redraw that's lost doesn't use up the stop, and nor does another button's refusal" {
  play(() => {
    (dee, eve, id) = approved_roof()
    set_standard(dee, harmless)
    tab = dee.open_tab("/surveys/{id}")
    set_standard(eve, costly)
    let_pages_catch_up()
    tab.set_network(:offline)
    redraw_on(tab)
    let_retries_finish()
    tab.set_network(:ok)
    let_pages_catch_up()

    tab.click("Send back")
    tab.type("What's needed?", "Any vents?")
    hand_over(eve, sheet(eve, id), invited("bo").1)
    let_pages_catch_up()
    tab.click("Send")
    expect tab.has_text(css("dialog"), "has changed since")
    tab.click("Cancel")

    redraw_on(tab)
    expect status(dee, id) is :approved
    redraw_on(tab)
    expect status(dee, id) is :withdrawn
  })
}

test "a redraw is stopped just once if the page only hears of the new standard by its refusal" {
  play(() => {
    (dee, eve, id) = approved_roof()
    set_standard(dee, harmless)
    tab = dee.open_tab("/surveys/{id}")
    tab.set_network(:late_request(5s))
    redraw_on(tab)
    tab.hide()
    set_standard(eve, costly)
    let_pages_catch_up()
    tab.set_network(:ok)
    tab.show()
    let_pages_catch_up()
    expect tab.has_text(css("body"), refusal) and status(dee, id) is :approved

    redraw_on(tab)
    expect counts(tab) == "10 certain, 0 doubtful"
  })
}

test "a redraw goes through if the standard is saved meanwhile with no size changed" {
  play(() => {
    (dee, eve, id) = approved_roof()
    set_standard(dee, harmless)
    tab = dee.open_tab("/surveys/{id}")
    tab.set_network(:late_request(5s))
    redraw_on(tab)
    set_standard(eve, harmless)
    let_pages_catch_up()
    expect status(dee, id) is :withdrawn and counts(tab) == "18 certain, 0 doubtful"
    expect not tab.is_visible(css(".old-standard"))
  })
}

test "a redraw is stopped just once if both the roof and the standard have changed" {
  play(() => {
    (dee, eve, id) = approved_roof()
    set_standard(dee, harmless)
    tab = dee.open_tab("/surveys/{id}")
    set_standard(eve, costly)
    set_outline(signed_in("ann"), id, Outline { ..exact_outline, width: exactly(9) })
    let_pages_catch_up()
    tab.click("Use the current standard")
    expect tab.has_text(css("body"), "has changed") and counts(tab) == "21 certain, 0 doubtful"
    wait(1s)
    tab.click("Use the current standard")
    expect counts(tab) == "12 certain, 0 doubtful"
  })
}

test "a designer's own new standard doesn't stop her when she goes back to the survey" {
  play(() => {
    (dee, _, id) = approved_roof()
    tab = dee.open_tab("/surveys/{id}")
    tab.click("Standard")
    tab.type("Clearance from edges", "1")
    tab.click("Save standard")
    tab.back()
    redraw_on(tab)
    expect counts(tab) == "10 certain, 0 doubtful"
  })
}

test "a redraw that races a new standard is made before it, or not at all" {
  play(() => {
    (dee, eve, id) = approved_roof()
    set_standard(dee, harmless)
    redrawing = Server.standards.redraw(Seen.of(sheet(dee, id)), Seen.of(some(harmless)))
    race((dee, redrawing), (eve, Server.standards.set(Edit.of(harmless, costly))), statuses => {
      expect statuses[1] == 200

      // Once the approval is withdrawn, saving the standard redraws the survey again.
      withdrawal = entries(dee, id).first_where(it => it.event is :withdrawn)
      expect (status(dee, id), withdrawal?.certain) is (:approved, none) | (:withdrawn, some(18))
    })
  })
}

table Sizes | standard: Standard {
  original  | plain_standard
  looser    | harmless
  stricter  | costly
}

type Step = save(Sizes) | ask | confirm | confirm_as_saved(Sizes)
type Steps = List<Step> where it.size <= 6

test "a redraw goes through exactly if no size has changed since the page opened or last refused" (
  first: Sizes,
  steps: Steps,
) {
  play(() => {
    (dee, eve, id) = approved_roof()
    set_standard(eve, first.standard)
    (tab, past) = (dee.open_tab("/surveys/{id}"), entries(dee, id))
    var current = first, has_changed = false
    for step in steps + [:save(:stricter), :confirm, :confirm] {
      can_ask = tab.is_visible("Use the current standard") and not is_asking(tab)
      if step is not :save(_) and can_ask { tab.click("Use the current standard") }
      confirms = step is :confirm | :confirm_as_saved(_) and is_asking(tab)
      if confirms {
        if step is :confirm_as_saved(_) { tab.set_network(:late_request(5s)) }
        tab.click("Redraw")
      }

      if step is :save(sizes) | :confirm_as_saved(sizes) {
        set_standard(eve, sizes.standard)
        if sizes != current { has_changed = true }
        current = sizes
      }

      wait(10s)
      if confirms and not has_changed {
        expect sheet(dee, id).contents.standard == current.standard
        return
      }

      expect status(dee, id) is :approved and entries(dee, id) == past
      if confirms {
        expect tab.has_text(css("body"), refusal)
        has_changed = false
      }
    }
  })
}
