// A designer hands a survey to another adviser.
import test_tabs
import server/scenarios
import ../share/examples { exact_outline, plain_standard }
import ./company {
  Change, ann_and_dee, approved_survey, entries, hand_over, set_standard, sheet, start_roof,
  start_survey, status, submit,
}
import ./main { play }
import ./page { let_pages_catch_up, type_range }
import ./people { invited }
import ./surveys

with scenarios, test_tabs

test "a designer hands an approved survey to another adviser" {
  play(() => {
    ((ann, dee), (bo, _)) = (ann_and_dee(), invited("bo"))
    id = approved_survey(ann, dee)
    tab = dee.open_tab("/surveys/{id}")
    tab.click("More")
    tab.click("Hand over")
    tab.type("New adviser", "bo (bo@example.com)")
    tab.click("Hand it over")
    tab.click("History")
    expect tab.is_visible("Adviser: ann → bo") and tab.is_visible("Approved")

    expect ann.send(Server.surveys.list()).is_empty() and bo.send(Server.surveys.list()).size == 1
    expect Change.reading.make(ann, id) fails e and e.kind is :not_found
    Change.reading.make(bo, id)
    expect status(bo, id) is :withdrawn
  })
}

test "a survey isn't handed over by its own adviser, or to someone who can't sign in" {
  play(() => {
    ((ann, dee), (_, bo_id)) = (ann_and_dee(), invited("bo"))
    (anns, dees) = (sheet(ann, start_survey(ann)), sheet(dee, start_survey(dee)))
    expect hand_over(ann, anns, bo_id) fails e and e.kind is :forbidden
    expect hand_over(dee, dees, bo_id) fails e and e.kind is :forbidden

    dee.send(Server.people.set_disabled(bo_id, true))
    dee.send(Server.people.invite("cy", "cy@example.com", :adviser))
    invitee =
      dee.send(Server.people.list()).first_where(it => it.is_invited) else panic("Cy is listed")
    for adviser_id in [bo_id, invitee.id, "nobody"] {
      expect hand_over(dee, anns, adviser_id) fails e
        and e.message == "That person can't sign in, so choose another."
    }
  })
}

test "a designer who takes a survey over can change it, and approve it once it's handed on" {
  play(() => {
    ((ann, ann_id), (dee, dee_id), (eve, _)) =
      (invited("ann"), invited("dee", :designer), invited("eve", :designer))
    set_standard(dee, plain_standard)
    id = start_roof(ann, exact_outline)
    submit(ann, id)
    hand_over(dee, sheet(dee, id), dee_id)
    tab = dee.open_tab("/surveys/{id}")
    expect tab.is_visible("In review") and not tab.is_visible("Approve")

    tab.click("Edit roof")
    type_range(tab, "Roof width", "9", "9")
    tab.click("Save")
    hand_over(eve, sheet(eve, id), ann_id)
    let_pages_catch_up()
    tab.click("Approve")
    expect status(dee, id) is :approved and entries(dee, id)[0].certain == 21
  })
}
