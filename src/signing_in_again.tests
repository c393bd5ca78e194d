// What changes while a page is asking to sign in again stops a decision, as any other change does.
import calls { Edit }
import test_tabs { BrowserTab, css, role }
import server/scenarios { wait }
import ../share/examples { exact_outline }
import ../share/lengths { Length, exactly }
import ../share/roof { Footprint, Outline }
import ./account { sign_in_by_form, signed_in }
import ./company {
  ann_and_dee, approve, entries, remove, set_edge_clearance, set_outline, sheet, start_roof, status,
  submit, survey_with_vent,
}
import ./main { play }
import ./measuring
import ./page { counts, let_pages_catch_up, let_retries_finish, type_range }
import ./people { end_session }
import ./surveys

with scenarios, test_tabs

fn sign_in_again(tab: BrowserTab, name: Str) {
  expect tab.is_visible("Your session has ended.")
  sign_in_by_form(tab, name, "a-password")
  wait(1s)
}

fn is_told(tab: BrowserTab) -> Bool { tab.has_text(css("body"), "has changed since") }

test "an approval is stopped once if the roof changed while its designer was signed out" {
  play(() => {
    (ann, dee) = ann_and_dee()
    id = start_roof(ann, exact_outline)
    submit(ann, id)
    tab = dee.open_tab("/surveys/{id}")
    expect counts(tab) == "18 certain, 0 doubtful"

    end_session("dee")
    is_changed = each(true, false)
    if is_changed {
      set_outline(ann, id, Outline { ..exact_outline, width: exactly(9) })
    }

    sign_in_again(tab, "dee")
    tab.click("Approve")
    if is_changed {
      expect status(ann, id) is :in_review and is_told(tab)
      wait(1s)
      tab.click("Approve")
    }

    expect status(ann, id) is :approved
    expect entries(ann, id)[0].certain == if is_changed { 21 } else { 18 }
  })
}

type Mishap = wrong_password | other_tab | slow_reply | lost_query | ends_again | offline_press

test "the stop comes once, however the sign-in goes" {
  play(() => {
    (ann, dee) = ann_and_dee()
    id = start_roof(ann, exact_outline)
    submit(ann, id)
    tab = dee.open_tab("/surveys/{id}")
    end_session("dee")
    set_outline(ann, id, Outline { ..exact_outline, width: exactly(9) })

    mishap = Mishap.all[each(0..Mishap.all.size)]
    match mishap {
      :wrong_password => sign_in_by_form(tab, "dee", "a-wrong-one")
      :slow_reply => tab.set_network(:late_reply(5s), only: "surveys/get")
      :lost_query => tab.set_network(:lost_reply(3), only: "surveys/get")
      :ends_again => {
        sign_in_again(tab, "dee")
        end_session("dee")
      }
      :other_tab | :offline_press => {}
    }

    if mishap is :other_tab {
      sign_in_by_form(test_tabs.open_tab("/", browser: "dee"), "dee", "a-password")
    } else {
      sign_in_again(tab, "dee")
    }

    let_retries_finish()
    if mishap is :offline_press {
      tab.set_network(:offline)
      tab.click("Approve")
      let_retries_finish()
      tab.set_network(:ok)
      let_pages_catch_up()
    }

    expect counts(tab) == "21 certain, 0 doubtful"
    tab.click("Approve")
    expect status(ann, id) is :in_review and is_told(tab)
    wait(1s)
    tab.click("Approve")
    expect status(ann, id) is :approved
  })
}

test "an adviser's own change after signing in again doesn't stop her" {
  play(() => {
    (ann, _) = ann_and_dee()
    tab = ann.open_tab("/surveys/{survey_with_vent(ann)}")
    tab.click("Edit roof")
    type_range(tab, "Roof width", "7.5", "7.5")
    end_session("ann")
    sign_in_again(tab, "ann")
    tab.click("Save")
    tab.click("Take the offer")
    expect counts(tab) == "16 certain, 0 doubtful"
  })
}

test "an edit doesn't overwrite, unseen, one that was made while its adviser was signed out" {
  play(() => {
    (ann, _) = ann_and_dee()
    id = survey_with_vent(ann)
    tab = ann.open_tab("/surveys/{id}")
    tab.click("Edit roof")
    type_range(tab, "Roof width", "7.5", "7.5")
    end_session("ann")
    elsewhere = signed_in("ann")
    set_outline(elsewhere, id, Outline { ..exact_outline, width: exactly(9) })
    sign_in_again(tab, "ann")
    tab.click("Save")
    expect sheet(elsewhere, id).contents.roof.outline.width == exactly(9)
  })
}

// Each button that decides on what the screen shows, with its `last` press, which sends it.
table Decision | person: Str | last: Str {
  approve      | "dee"       | "Approve anyway"
  send_back    | "dee"       | "Send"
  hand_over    | "dee"       | "Hand it over"
  redraw       | "dee"       | "Use the current standard"
  delete       | "ann"       | "Delete"
  cancel       | "ann"       | "Cancel survey"
  take_offer   | "ann"       | "Take the offer"
  remove       | "ann"       | "Remove"
  add          | "ann"       | "Save"
}

// When what's being decided on is changed from another screen.
type Timing = never_changed | before | meanwhile | both

test "any decision is stopped once if what it's about has changed, and otherwise goes through" {
  play(() => {
    decision = Decision.all[each(0..Decision.all.size)]
    timing = each(Timing.meanwhile, :never_changed, :before, :both)
    id = decision.set_up()
    tab = signed_in(decision.person).open_tab("/surveys/{id}")
    is_under_way = each(false, true) or decision is :hand_over | :add
    if is_under_way { decision.lead_up(tab) }
    if timing is :before | :both { decision.change_elsewhere(id, 0.6) }
    end_session(decision.person)
    if timing is :meanwhile | :both { decision.change_elsewhere(id, 0.5) }
    sign_in_again(tab, decision.person)

    admin = signed_in("admin")
    saved = admin.post_call(Server.surveys.get(id)).body
    if timing is not :never_changed {
      decision.press(tab)
      expect is_told(tab) and admin.post_call(Server.surveys.get(id)).body == saved
    }

    decision.press(tab)
    expect admin.post_call(Server.surveys.get(id)).body != saved
  })
}

// Returns the id of a survey on which this can be decided.
fn Decision.set_up(self) -> Text {
  (ann, dee) = ann_and_dee()
  id = survey_with_vent(ann)
  if self is :add { remove(ann, id, 1) }
  submit(ann, id)
  if self is :redraw | :cancel { approve(dee, id) }
  if self is :redraw {
    set_edge_clearance(dee, 0.6)
    set_outline(ann, id, Outline { ..exact_outline, width: exactly(9) })
  }

  id
}

// Moves the vent, which changes the offer too, or else turns the roof round.
fn Decision.change_elsewhere(self, id: Str, across: Length) {
  ann = signed_in("ann")
  roof = sheet(ann, id).contents.roof
  if roof.obstacles.first() is some(vent) {
    moved = Footprint { ..vent.footprint, across: exactly(across) }
    _ = ann.send(Server.measuring.update_obstacle(id, 1, Edit.of(vent.footprint, moved)))
  } else {
    set_outline(ann, id, Outline { ..roof.outline, corner: :right })
  }

  wait(2s)
}

fn Decision.press(self, tab: BrowserTab) {
  if not tab.is_visible(css("dialog")) { @lead_up(tab) }
  tab.click(role(:button, @last))
  wait(1s)
}

fn Decision.lead_up(self, tab: BrowserTab) {
  if self is :hand_over | :delete | :cancel { tab.click("More") }
  match self {
    :approve => tab.click("Approve")
    :send_back => {
      tab.click("Send back")
      tab.type("What's needed?", "Any more vents?")
    }
    :hand_over => {
      tab.click("Hand over")
      tab.type("New adviser", "Admin (admin@example.com)")
    }
    :delete => tab.click("Delete survey")
    :cancel => {
      tab.click("Cancel survey")
      tab.type("Reason", "Customer moved house")
    }
    :remove => tab.click("Remove Vent 1")
    :add => {
      tab.click("Add vent")
      for label in ["Distance from the side", "Distance from the eaves", "Width", "Depth"] {
        type_range(tab, label, "1", "1")
      }
    }
    :redraw | :take_offer => {}
  }
}
