// Looking at another layout, which saves nothing.
import test_tabs { BrowserTab, css }
import server/scenarios
import ../share/examples { exact_outline, narrow_outline }
import ./company {
  ann_and_dee, approve, cancel, entries, set_outline, status, submit, survey_with_vent,
}
import ./main { play }
import ./page { count_visible, counts, let_pages_catch_up }

with scenarios, test_tabs

fn is_previewing(tab: BrowserTab) -> Bool { tab.is_visible("Back to the saved layout") }

test "a preview is marked, saves nothing, and can't be sent for review" {
  play(() => {
    (ann, _) = ann_and_dee()
    id = survey_with_vent(ann)
    (tab, past) = (ann.open_tab("/surveys/{id}"), entries(ann, id))
    tab.click("Preview portrait (0.2, 0.2)")
    expect tab.is_visible("Preview of portrait (0.2, 0.2).") and tab.is_disabled("Send for review")
    expect counts(tab) == "17 certain, 0 doubtful" and count_visible(tab, ".panel") == 17
    expect tab.is_visible("The grid is 0.7 m from the left edge and 0.7 m from the eaves.")
    expect ann.open_tab("/").texts(css("tbody td"))[3..] == ["14", "0"]
    expect entries(ann, id) == past

    tab.click(each("Back to the saved layout", "Preview portrait (0.2, 0.2)"))
    expect counts(tab) == "14 certain, 0 doubtful" and tab.is_enabled("Send for review")
  })
}

test "a designer can't approve while she previews" {
  play(() => {
    (ann, dee) = ann_and_dee()
    id = survey_with_vent(ann)
    submit(ann, id)
    tab = dee.open_tab("/surveys/{id}")
    tab.click("Preview portrait (0.2, 0.2)")
    expect counts(tab) == "17 certain, 0 doubtful" and tab.is_disabled("Approve")
    tab.click("Back to the saved layout")
    tab.click("Approve")
    tab.click("Approve anyway")
    expect status(dee, id) is :approved and entries(dee, id)[0].certain == 14
  })
}

test "the panels at stake are marked on the layout that's being measured for" {
  play(() => {
    (ann, dee) = ann_and_dee()
    id = survey_with_vent(ann, narrow_outline)
    for reader in [ann, dee] {
      tab = reader.open_tab("/surveys/{id}")
      tab.click("Preview portrait (0.2, 0)")
      expect counts(tab) == "13 certain, 3 doubtful" and tab.count(css(".at-stake")) == 3
      expect tab.is_visible("At stake")
      tab.click("Preview landscape (0, 0)")
      expect counts(tab) == "15 certain, 0 doubtful" and not tab.is_visible("At stake")
    }
  })
}

test "a preview lasts while its layout is offered or measured for" {
  play(() => {
    (ann, _) = ann_and_dee()
    tab = ann.open_tab("/surveys/{survey_with_vent(ann, narrow_outline)}")
    tab.click("Preview portrait (0.2, 0)")
    (reading, lasts, certain) = each(("7.7", true, 16), ("7.699", false, 14))
    tab.type("Tape reading", reading)
    tab.click("Save reading")
    expect is_previewing(tab) == lasts and counts(tab) == "{certain} certain, 0 doubtful"
  })
}

test "taking the offer or canceling the survey ends a preview for good" {
  play(() => {
    (ann, dee) = ann_and_dee()
    id = survey_with_vent(ann)
    submit(ann, id)
    approve(dee, id)
    tab = ann.open_tab("/surveys/{id}")
    tab.click("Preview portrait (0.2, 0.2)")
    tab.click("Take the offer")
    expect not is_previewing(tab) and tab.is_enabled("Send for review")
    set_outline(ann, id, exact_outline)
    let_pages_catch_up()
    expect not is_previewing(tab)

    tab.click("Preview portrait (0.2, 0.2)")
    cancel(ann, id)
    let_pages_catch_up()
    expect not is_previewing(tab) and not tab.is_visible("Preview portrait (0.2, 0.2)")
  })
}
