// An adviser on a phone moves between measurements, and each reading goes to the one it was for.
import test_tabs { BrowserTab, css }
import server/scenarios
import ../share/examples { vague_outline }
import ../share/lengths { exactly }
import ../share/roof { Outline }
import ./company { ann_and_dee, counts, is_on_screen, sheet }
import ./main { play }
import ./surveys

with scenarios, test_tabs

fn form_for(tab: BrowserTab) -> Text { tab.texts(css(".measure-next h2")).join(", ") }

test "the link at the top leads to the measurement that it names, after another was tapped" {
  play(() => {
    (ann, _) = ann_and_dee()
    id = ann.send(Server.surveys.start("4 Elm Row", vague_outline))
    tab = ann.open_tab("/surveys/{id}")
    tab.resize(390, 800)
    expect counts(tab) == "10 certain, 14 doubtful"
    expect tab.texts(css(".stakes button")) == ["Slope length 12 panels", "Roof width 4 panels"]

    tab.click("Roof width 4 panels")
    tab.type("Tape reading", "7.5")
    tab.click("Measure next Slope length")
    expect form_for(tab) == "Slope length" and tab.value("Tape reading") == ""
    expect is_on_screen(tab, ".measure-next h2") and is_on_screen(tab, ".measure-next input")

    tab.type("Tape reading", "7.9")
    tab.click("Save reading")
    expect counts(tab) == "20 certain, 4 doubtful"
    expect sheet(ann, id).contents.roof.outline == Outline { ..vague_outline, slope: exactly(7.9) }
  })
}
