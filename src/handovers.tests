// A designer hands a survey to another adviser.
import test_tabs
import server/scenarios
import ./company { Change, ann_and_dee, approved_survey, hand_over, sheet, start_survey }
import ./main { play }
import ./people { invited }
import ./surveys

with scenarios, test_tabs

test "a designer hands an approved survey to another adviser" {
  play(() => {
    ((ann, dee), (bo, _)) = (ann_and_dee(), invited("bo"))
    id = approved_survey(ann, dee)
    tab = dee.open_tab("/surveys/{id}")
    tab.click("More")
    tab.click("Hand over")
    tab.type("New adviser", "bo (bo@example.com)")
    tab.click("Hand it over")
    tab.click("History")
    expect tab.is_visible("Adviser: ann → bo") and tab.is_visible("Approved")

    expect ann.send(Server.surveys.list()).is_empty() and bo.send(Server.surveys.list()).size == 1
    expect Change.reading.make(ann, id) fails e and e.kind is :not_found
    Change.reading.make(bo, id)
    expect company.status(bo, id) is :withdrawn
  })
}

test "a survey isn't handed over by its own adviser, or to someone who can't sign in" {
  play(() => {
    ((ann, dee), (_, bo_id)) = (ann_and_dee(), invited("bo"))
    (anns, dees) = (sheet(ann, start_survey(ann)), sheet(dee, start_survey(dee)))
    expect hand_over(ann, anns, bo_id) fails e and e.kind is :forbidden
    expect hand_over(dee, dees, bo_id) fails e and e.kind is :forbidden

    dee.send(Server.people.set_disabled(bo_id, true))
    dee.send(Server.people.invite("cy", "cy@example.com", :adviser))
    invitee =
      dee.send(Server.people.list()).first_where(it => it.is_invited) else panic("Cy is listed")
    for adviser_id in [bo_id, invitee.id, "nobody"] {
      expect hand_over(dee, anns, adviser_id) fails e
        and e.message == "That person can't sign in, so choose another."
    }
  })
}
