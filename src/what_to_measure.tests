// Which measurement the page asks for, and how the drawing points it out.
import test_tabs { BrowserTab, css }
import server/scenarios
import ../share/examples { vague_outline, narrow_outline, rough_chimney }
import ../share/lengths { Range, exactly }
import ../share/roof { Footprint, Outline }
import ./company {
  ann_and_dee, from_left, start_roof, start_survey, survey_with_chimney, survey_with_vent,
}
import ./drawing { place, tape }
import ./main { play }
import ./measuring
import ./page { counts, enter_reading, offered, outside_printout }

with scenarios, test_tabs

fn asked_for(tab: BrowserTab) -> Text { tab.texts(css(".measure-next hgroup > *")).join(" / ") }

test "two readings settle a roof that has five rough measurements" {
  play(() => {
    (ann, _) = ann_and_dee()
    tab = ann.open_tab("/surveys/{survey_with_chimney(ann)}")
    expect asked_for(tab) == "Measure next / Roof width / 3 panels at stake · now 7–8 m"
    expect tab.count(outside_printout(".at-stake")) == 3
      and tab.texts(css(".asked text")) == ["Width 7–8 m"]

    tab.type("Tape reading", "7.62")
    expect tab.is_visible("That makes 16 certain and 1 doubtful.")
    tab.click("Save reading")
    expect counts(tab) == "16 certain, 1 doubtful" and tab.value("Tape reading") == ""
    expect asked_for(tab)
      == "Measure next / Chimney 1 distance from the side / 1 panel at stake · now 1.8–2.1 m"

    enter_reading(tab, "1.9")
    expect counts(tab) == "17 certain, 0 doubtful" and tab.is_visible("Nothing left to measure")
  })
}

test "another measurement can be chosen, and the drawing shows where to take it" {
  play(() => {
    (ann, _) = ann_and_dee()
    tab = ann.open_tab("/surveys/{survey_with_chimney(ann)}")
    expect tab.texts(css(".stakes button")) == [
      "Roof width 3 panels",
      "Chimney 1 distance from the side 1 panel",
      "Chimney 1 width 1 panel",
    ]

    tab.click("Chimney 1 width 1 panel")
    expect place(tab, ".at-stake") == "2.7 2.1 1 1.5" and tape(tab) == "1.95 2.75 2.5 2.75"
    tab.click("Chimney 1 distance from the side 1 panel")
    expect tape(tab) == "0 2.75 1.95 2.75"
    enter_reading(tab, "2.05")
    expect counts(tab) == "13 certain, 3 doubtful"
    expect asked_for(tab).starts_with("Measure next / Roof width")
  })
}

test "a measurement that's tapped in the list isn't called the next one" {
  play(() => {
    (ann, _) = ann_and_dee()
    tab = ann.open_tab("/surveys/{start_roof(ann, vague_outline)}")
    tab.click("Roof width 4 panels")
    expect asked_for(tab) == "Also worth measuring / Roof width / 4 panels at stake · now 7–8 m"
  })
}

test "the drawing shows where to measure up the slope too" {
  play(() => {
    (ann, _) = ann_and_dee()
    id = start_survey(ann)
    deep = Footprint { ..rough_chimney, depth: Range(0.8, 1.2) }
    ann.send(Server.measuring.add_obstacle(id, :chimney, from_left, deep))
    tab = ann.open_tab("/surveys/{id}")
    tab.click("Chimney 1 distance from the eaves 2 panels")
    expect tape(tab) == "2.225 0 2.225 2.5"
    tab.click("Chimney 1 depth 2 panels")
    expect tape(tab) == "2.225 2.5 2.225 3.5"
  })
}

test "a designer sees what's at stake, but isn't asked for a reading" {
  play(() => {
    (ann, dee) = ann_and_dee()
    tab = dee.open_tab("/surveys/{survey_with_chimney(ann)}")
    expect asked_for(tab).contains("Roof width") and not tab.is_visible("Save reading")
  })
}

// ## Measuring for another layout

test "once the saved layout is settled, the page asks for what another one needs" {
  play(() => {
    (ann, _) = ann_and_dee()
    outline = Outline { width: exactly(7.5), slope: Range(5, 5.4) }
    tab = ann.open_tab("/surveys/{start_roof(ann, outline)}")
    expect counts(tab) == "12 certain, 0 doubtful" and offered(tab) == ""
    expect asked_for(tab)
      == "Measure next / Slope length / 4 panels at stake · now 5–5.4 m / "
        + "For landscape (0, 0), which has 12 certain and may fit up to 16."
    expect tab.texts(css(".asked text")) == ["Slope 5–5.4 m"] and not tab.is_visible("At stake")

    (reading, certain, offer) = each(
      ("5.3", 16, "landscape (0, 0) has 16 certain panels, against 12 now."),
      ("5.299", 12, ""),
    )
    tab.type("Tape reading", reading)
    expect tab.is_visible("That makes {certain} certain and 0 doubtful in landscape (0, 0).")
    tab.click("Save reading")
    expect counts(tab) == "12 certain, 0 doubtful" and tab.is_visible("portrait")
    expect offered(tab) == offer and tab.is_visible("Nothing left to measure")
  })
}

test "a reading for another layout can change the offer" {
  play(() => {
    (ann, _) = ann_and_dee()
    id = survey_with_vent(ann, narrow_outline)
    tab = ann.open_tab("/surveys/{id}")
    expect offered(tab) == "landscape (0, 0) has 15 certain panels, against 14 now."
    expect asked_for(tab)
      == "Measure next / Roof width / 3 panels at stake · now 7.5–7.7 m / "
        + "For portrait (0.2, 0), which has 13 certain and may fit up to 16."

    (reading, layout, certain) =
      each(("7.7", "portrait (0.2, 0)", 16), ("7.699", "landscape (0, 0)", 15))
    enter_reading(tab, reading)
    expect offered(tab) == "{layout} has {certain} certain panels, against 14 now."
    expect tab.is_visible("Nothing left to measure")
    expect tab.is_visible("But see the offer above: {layout} fits {certain}.")
    tab.click("Take the offer")
    expect counts(tab) == "{certain} certain, 0 doubtful"
  })
}

test "a layout that can't win isn't measured for, until it's the saved one" {
  play(() => {
    (ann, _) = ann_and_dee()
    outline = Outline { width: Range(8.8, 9), slope: exactly(5.8) }
    tab = ann.open_tab("/surveys/{start_roof(ann, outline)}")
    expect counts(tab) == "21 certain, 0 doubtful" and offered(tab) == ""
    expect tab.is_visible("Nothing left to measure")

    tab.click("Edit roof")
    tab.type("Panels", "Landscape")
    tab.click("Save")
    expect asked_for(tab) == "Measure next / Roof width / 4 panels at stake · now 8.8–9 m"
    expect offered(tab) == "portrait (0, 0) has 21 certain panels, against 16 now."
  })
}
