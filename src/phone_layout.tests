// What a survey's page puts first on a phone.
import calls { Edit }
import test_tabs { css }
import server/scenarios
import ../share/contents { Home }
import ../share/examples { narrow_outline }
import ./company {
  ann_and_dee, approve, send_back, set_edge_clearance, sheet, submit, survey_with_vent,
}
import ./main { play }
import ./measuring
import ./page { is_in_phone_view }

with scenarios, test_tabs

test "a phone's first screen has the next measurement and the offer, however much else is said" {
  play(() => {
    (ann, dee) = ann_and_dee()
    id = survey_with_vent(ann, narrow_outline)
    if each(false, true) {
      longest = Edit.of(sheet(ann, id).contents.home, Home { address: "Long Lane ".repeat(12) })
      _ = ann.send(Server.measuring.update_home(id, longest))
      submit(ann, id)
      approve(dee, id)
      set_edge_clearance(dee, 0.7)
      send_back(dee, sheet(dee, id), request: "Any vents?".repeat(100))
    }

    tab = ann.open_tab("/surveys/{id}")
    tab.resize(390, 800)
    expect is_in_phone_view(tab, ".measure-next-link") and is_in_phone_view(tab, ".offer")
    expect not tab.overflows_horizontally(css("html"))
    tab.click("Measure next Roof width")
    expect is_in_phone_view(tab, ".measure-next input")
    tab.click("Preview portrait (0.2, 0)")
    expect is_in_phone_view(tab, ".preview > .row") and is_in_phone_view(tab, ".preview .drawing")
  })
}
