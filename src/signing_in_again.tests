// What changes while a page is asking to sign in again stops a decision, as any other change does.
import test_tabs { BrowserTab, css }
import server/scenarios { wait }
import ../share/examples { exact_outline }
import ../share/lengths { exactly }
import ../share/roof { Outline }
import ./account { sign_in_by_form }
import ./company { ann_and_dee, counts, entries, set_outline, status, submit }
import ./main { play }
import ./people { end_session }
import ./surveys

with scenarios, test_tabs

fn sign_in_again(tab: BrowserTab, name: Str) {
  expect tab.is_visible("Your session has ended.")
  sign_in_by_form(tab, name, "a-password")
  wait(1s)
}

fn is_told(tab: BrowserTab) -> Bool { tab.has_text(css("body"), "has changed since") }

test "an approval is stopped once if the roof changed while its designer was signed out" {
  play(() => {
    (ann, dee) = ann_and_dee()
    id = ann.send(Server.surveys.start("4 Elm Row", exact_outline))
    submit(ann, id)
    tab = dee.open_tab("/surveys/{id}")
    expect counts(tab) == "18 certain, 0 doubtful"

    end_session("dee")
    is_changed = each(true, false)
    if is_changed {
      set_outline(ann, id, Outline { ..exact_outline, width: exactly(9) })
    }

    sign_in_again(tab, "dee")
    tab.click("Approve")
    if is_changed {
      expect status(ann, id) is :in_review and is_told(tab)
      wait(1s)
      tab.click("Approve")
    }

    expect status(ann, id) is :approved
    expect entries(ann, id)[0].certain == if is_changed { 21 } else { 18 }
  })
}
