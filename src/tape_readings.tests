// A tape reading has to be within its range, and goes to the measurement that it was typed for.
import test_tabs { BrowserTab, css }
import server/scenarios { wait }
import ../share/examples { rough_chimney, vague_outline }
import ../share/lengths { Length, exactly }
import ../share/measurements { Measurement }
import ../share/roof { Outline, Roof }
import ./company { ann_and_dee, from_left, sheet, start_roof, survey_with_chimney }
import ./main { play }
import ./measuring
import ./page { counts, enter_reading, is_in_phone_view }

with scenarios, test_tabs

test "a reading that's outside its range is refused" {
  play(() => {
    (ann, _) = ann_and_dee()
    tab = ann.open_tab("/surveys/{survey_with_chimney(ann)}")
    enter_reading(tab, each("6.999", "8.001"))
    expect tab.is_visible(
      "That's outside 7–8 m. Check the reading, or edit the range if that was wrong."
    )
    expect counts(tab) == "13 certain, 4 doubtful"
  })
}

test "a reading of an obstacle that isn't there is refused" {
  play(() => {
    (ann, _) = ann_and_dee()
    reading = Server.measuring.record_reading(survey_with_chimney(ann), :obstacle(2, :width), 0.5)
    expect ann.send(reading) fails e and e.message == "That chimney or vent has been removed."
  })
}

fn form_for(tab: BrowserTab) -> Text { tab.texts(css(".measure-next h2")).join(", ") }

test "the link at the top leads to the measurement that it names, after another was tapped" {
  play(() => {
    (ann, _) = ann_and_dee()
    id = start_roof(ann, vague_outline)
    tab = ann.open_tab("/surveys/{id}")
    tab.resize(390, 800)
    expect counts(tab) == "10 certain, 14 doubtful"
    expect tab.texts(css(".stakes button")) == ["Slope length 12 panels", "Roof width 4 panels"]

    tab.click("Roof width 4 panels")
    tab.type("Tape reading", "7.5")
    tab.click("Measure next Slope length")
    expect form_for(tab) == "Slope length" and tab.value("Tape reading") == ""
    expect is_in_phone_view(tab, ".measure-next h2")
      and is_in_phone_view(tab, ".measure-next input")

    tab.type("Tape reading", "7.9")
    tab.click("Save reading")
    expect counts(tab) == "20 certain, 4 doubtful"
    expect sheet(ann, id).contents.roof.outline == Outline { ..vague_outline, slope: exactly(7.9) }
  })
}

type Step =
  | follow_link
  | tap_second
  | tap_last
  | enter
  | save
  | reload
  | go_and_return
  | read_elsewhere
  | read_while_away

type Steps = List<Step> where it.size <= 8

// Whatever came before, a button leads to the form that it names, that form holds only what was
// typed for its own measurement, and saving it changes only that one.
test "a reading only ever goes to the measurement that was named" (steps: Steps) {
  set_time_limit(120s)
  play(() => {
    (ann, _) = ann_and_dee()
    id = start_roof(ann, vague_outline)
    ann.send(Server.measuring.add_obstacle(id, :chimney, from_left, rough_chimney))
    tab = ann.open_tab("/surveys/{id}")
    tab.resize(390, 800)

    for step in steps + [:enter, :follow_link, :enter, :save] {
      if tab.is_visible("Nothing left to measure") { return }
      roof = sheet(ann, id).contents.roof
      open = named(roof, form_for(tab))
      reading = Server.measuring.record_reading(id, open, reading_of(open, roof))
      match step {
        :follow_link => follow(tab, ".measure-next-link", "strong")
        :tap_second | :tap_last => if tab.is_visible(css(".stakes")) {
          place = if step is :tap_second { "nth-child(2)" } else { "last-child" }
          follow(tab, ".stakes button:{place}", "span:first-child")
        }
        :enter => tab.type("Tape reading", "{reading_of(open, roof)}")
        :save => if tab.value("Tape reading") != "" {
          tab.click("Save reading")
          expect sheet(ann, id).contents.roof == open.pinned_in(roof, reading_of(open, roof))
        }
        :reload => tab.reload()
        :go_and_return | :read_while_away => {
          tab.click("Surveys")
          if step is :read_while_away { ann.send(reading) }
          tab.back()
        }
        :read_elsewhere => {
          ann.send(reading)
          wait(1s)
        }
      }

      if tab.is_visible("Tape reading") and tab.value("Tape reading") != "" {
        expect tab.value("Tape reading") == "{reading_of(named(roof, form_for(tab)), roof)}"
      }
    }
  })
}

fn follow(tab: BrowserTab, button: Str, label: Str) {
  name = tab.texts(css("{button} {label}")).join("")
  tab.click(css(button))
  expect form_for(tab) == name
}

fn named(roof: Roof, name: Str) -> Measurement {
  measurements.all_of(roof).first_where(it => it.name_in(roof) == name)
    else panic("no measurement is called {name}")
}

// No two of this roof's rough measurements have the same reading.
fn reading_of(measurement: Measurement, roof: Roof) -> Length {
  measurement.range_in(roof)?.low else panic("it isn't on the roof")
}
