import test_tabs { css }
import server/scenarios { anonymous, wait }
import ../share/examples { rough_outline }
import ./company {
  Change, ann_and_dee, approved_survey, hand_over, restart_server, sheet, start_survey,
}
import ./main { play }
import ./page { counts, let_retries_finish, type_range }
import ./people { invited }

with scenarios

test "an adviser starts a survey, and each mistake is explained" with test_tabs {
  play(() => {
    tab = ann_and_dee().0.open_tab("/")
    expect tab.has_text(css(".empty"), "There are no surveys yet.")
    tab.click("New survey")
    tab.type("Address", "4 Elm Row")
    type_range(tab, "Roof width", "8", "7")
    type_range(tab, "Slope length", "5.8", "620")
    tab.click("Start survey")
    expect tab.is_visible("Put the smaller length first.")
    expect tab.is_visible("Enter a length from 0 to 40 m.")

    type_range(tab, "Roof width", "7", "8")
    tab.type("Slope length to", "6.2")
    tab.set_network(each(:ok, :lost_reply(1)))
    tab.click("Start survey")
    let_retries_finish()
    expect counts(tab) == "15 certain, 3 doubtful"

    tab.click("Surveys")
    expect tab.texts(css(".row-link")) == ["4 Elm Row"]
  })
}

test "no survey starts until a designer has set the standard" with test_tabs {
  play(() => {
    (ann, _) = invited("ann")
    expect not ann.open_tab("/").is_visible("New survey")
    expect start_survey(ann) fails e and e.message.contains("has to set the panel standard")
  })
}

test "an adviser sees their own surveys, and a designer sees all, even after a restart"
    with test_tabs {
  play(() => {
    ((ann, dee), (bo, _)) = (ann_and_dee(), invited("bo"))
    id = start_survey(ann)
    wait(1h)
    _ = bo.send(Server.surveys.start("9 Oak Lane", Outline {
      ..rough_outline,
      orientation: :landscape,
    }))

    restart_server()

    expect bo.open_tab("/").texts(css(".row-link")) == ["9 Oak Lane"]
    expect bo.open_tab("/surveys/{id}").is_visible("That survey has been deleted, or isn't yours.")
    expect anonymous().send(Server.surveys.get(id)) fails e and e.kind is :signed_out
    expect dee.open_tab("/").texts(css("tbody td")).join("|")
      == "9 Oak Lane|bo|Surveying|now|12|4|4 Elm Row|ann|Surveying|1 hour ago|15|3"
  })
}

test "only its adviser can delete a survey" {
  play(() => {
    (ann, dee) = ann_and_dee()
    deleting = Server.surveys.delete(Seen.of(sheet(ann, start_survey(ann))))
    expect dee.send(deleting) fails e and e.kind is :forbidden
    ann.send(deleting)
    expect dee.send(Server.surveys.list()).is_empty()
  })
}

test "a designer hands an approved survey to another adviser" with test_tabs {
  play(() => {
    ((ann, dee), (bo, _)) = (ann_and_dee(), invited("bo"))
    id = approved_survey(ann, dee)
    tab = dee.open_tab("/surveys/{id}")
    tab.click("More")
    tab.click("Hand over")
    tab.type("New adviser", "bo (bo@example.com)")
    tab.click("Hand it over")
    tab.click("History")
    expect tab.is_visible("Adviser: ann → bo") and tab.is_visible("Approved")

    expect ann.send(Server.surveys.list()).is_empty() and bo.send(Server.surveys.list()).size == 1
    expect Change.reading.make(ann, id) fails e and e.kind is :not_found
    Change.reading.make(bo, id)
    expect company.status(bo, id) is :withdrawn
  })
}

test "a survey isn't handed over by its own adviser, or to someone who can't sign in" {
  play(() => {
    ((ann, dee), (_, bo_id)) = (ann_and_dee(), invited("bo"))
    (anns, dees) = (sheet(ann, start_survey(ann)), sheet(dee, start_survey(dee)))
    expect hand_over(ann, anns, bo_id) fails e and e.kind is :forbidden
    expect hand_over(dee, dees, bo_id) fails e and e.kind is :forbidden

    dee.send(Server.people.set_disabled(bo_id, true))
    dee.send(Server.people.invite("cy", "cy@example.com", :adviser))
    invitee =
      dee.send(Server.people.list()).first_where(it => it.is_invited) else panic("Cy is listed")
    for adviser_id in [bo_id, invitee.id, "nobody"] {
      expect hand_over(dee, anns, adviser_id) fails e
        and e.message == "That person can't sign in, so choose another."
    }
  })
}
