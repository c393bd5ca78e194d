// Starting a survey.
import test_tabs { css }
import server/scenarios
import ./company { ann_and_dee, start_survey }
import ./main { play }
import ./page { counts, let_retries_finish, type_range }
import ./people { invited }

with scenarios, test_tabs

test "an adviser starts a survey, and each mistake is explained" {
  play(() => {
    tab = ann_and_dee().0.open_tab("/")
    expect tab.has_text(css(".empty"), "There are no surveys yet.")
    tab.click("New survey")
    tab.type("Address", "4 Elm Row")
    type_range(tab, "Roof width", "8", "7")
    type_range(tab, "Slope length", "5.8", "620")
    tab.click("Start survey")
    expect tab.is_visible("Put the smaller length first.")
    expect tab.is_visible("Enter a length from 0 to 40 m.")

    type_range(tab, "Roof width", "7", "8")
    tab.type("Slope length to", "6.2")
    tab.set_network(each(:ok, :lost_reply(1)))
    tab.click("Start survey")
    let_retries_finish()
    expect counts(tab) == "15 certain, 3 doubtful"

    tab.click("Surveys")
    expect tab.texts(css(".row-link")) == ["4 Elm Row"]
  })
}

test "no survey starts until a designer has set the standard" {
  play(() => {
    (ann, _) = invited("ann")
    expect not ann.open_tab("/").is_visible("New survey")
    expect start_survey(ann) fails e and e.message.contains("has to set the panel standard")
  })
}
