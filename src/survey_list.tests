// Which surveys each person's list has, in what order, and with what totals.
import test_tabs { css }
import server/scenarios { anonymous, wait }
import ../share/examples { rough_outline }
import ../share/roof
import ./company {
  Change, ann_and_dee, approved_snug_survey, approved_survey, cancel, restart_server, start_survey,
  submit,
}
import ./main { play }
import ./people { invited }
import ./surveys

with scenarios, test_tabs

test "an adviser sees their own surveys, and a designer sees all, even after a restart" {
  play(() => {
    ((ann, dee), (bo, _)) = (ann_and_dee(), invited("bo"))
    id = start_survey(ann)
    wait(1h)
    _ = bo.send(Server.surveys.start("9 Oak Lane", roof.Outline {
      ..rough_outline,
      orientation: :landscape,
    }))

    restart_server()

    expect bo.open_tab("/").texts(css(".row-link")) == ["9 Oak Lane"]
    expect bo.open_tab("/surveys/{id}").is_visible("That survey has been deleted, or isn't yours.")
    expect anonymous().send(Server.surveys.get(id)) fails e and e.kind is :signed_out
    expect dee.open_tab("/").texts(css("tbody td")).join("|")
      == "9 Oak Lane|bo|Surveying|now|12|4|4 Elm Row|ann|Surveying|1 hour ago|15|3"
  })
}

test "the list counts the surveys at each stage, and only the panels that are still approved" {
  play(() => {
    (ann, dee) = ann_and_dee()
    _ = start_survey(ann, "1 Ash Way")
    _ = start_survey(ann, "2 Ash Way")
    submit(ann, start_survey(ann, "3 Ash Way"))
    _ = approved_survey(ann, dee, "4 Ash Way")
    _ = approved_survey(ann, dee, "5 Ash Way")
    Change.reading.make(ann, approved_survey(ann, dee, "6 Ash Way"))

    tab = dee.open_tab("/")
    expect tab.texts(css(".stats dd")) == ["3", "1", "2", "26"]
    expect tab.texts(css("tbody .badge"))
      == ["In review", "Approval withdrawn", "Surveying", "Surveying", "Approved", "Approved"]
    expect tab.texts(css(".row-link")).map(it => Text(it[..1])) == ["3", "6", "2", "1", "5", "4"]
  })
}

test "a canceled survey comes last in each list, and counts in no total" {
  play(() => {
    (ann, dee) = ann_and_dee()
    cancel(ann, approved_snug_survey(ann, dee))
    for tab in [ann.open_tab("/"), dee.open_tab("/")] {
      expect tab.texts(css(".stats dd")) == ["0", "0", "0", "0"]
    }

    _ = start_survey(ann, "1 Ash Way")
    _ = approved_survey(ann, dee, "2 Ash Way")
    cancel(ann, approved_survey(ann, dee, "3 Ash Way"))
    (van, office) = (ann.open_tab("/"), dee.open_tab("/"))
    expect van.texts(css(".row-link")) == ["2 Ash Way", "1 Ash Way", "3 Ash Way", "4 Elm Row"]
    expect office.texts(css(".row-link")) == ["1 Ash Way", "2 Ash Way", "3 Ash Way", "4 Elm Row"]
    for tab in [van, office] { expect tab.texts(css(".stats dd")) == ["1", "0", "1", "13"] }
  })
}
