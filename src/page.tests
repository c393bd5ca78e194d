// What the scenes share for reading a page, typing on it and waiting for it.
import test_tabs { BrowserTab, css }
import server/scenarios { wait }

// ## Reading

pub fn counts(tab: BrowserTab) -> Text { tab.texts(css(".counts > span")).join(", ") }

// Gives the offer as in "portrait (0, 0) has 17 certain panels, against 14 now.", or "" if there's
// none.
pub fn offered(tab: BrowserTab) -> Text {
  tab.texts(css(".offer p")).join("").replace("Another layout fits more: ", "")
}

// Gives the values on the cards for the roof and its obstacles.
pub fn card_values(tab: BrowserTab) -> Text { tab.texts(css(".measurements dd")).join(", ") }

// Unlike `count`, this leaves out what's hidden.
pub fn count_visible(tab: BrowserTab, selector: Str) -> Int { tab.texts(css(selector)).size }

// A survey's printout has a drawing of its own, which `count` and `attribute` would find too.
pub fn outside_printout(selector: Str) -> Text { css("{selector}:not(.printout *)") }

// Reads an attribute of one of the drawing's shapes.
pub fn shape_number(tab: BrowserTab, selector: Str, name: Str) -> F64 {
  tab.attribute(outside_printout(selector), name)?.to_float() else panic("{selector} has no {name}")
}

// On a phone, the app has a bar along the top and another along the bottom.
pub fn is_in_phone_view(tab: BrowserTab, selector: Str) -> Bool {
  (top, bottom) = (tab.bounding_box(css(".shell > header")), tab.bounding_box(css(".shell nav")))
  box = tab.bounding_box(css(selector))
  top.y + top.height <= box.y < box.y + box.height <= bottom.y < 800.0
}

// ## Typing

pub fn type_range(tab: BrowserTab, label: Str, low: Str, high: Str) {
  tab.type("{label} from", low)
  tab.type("{label} to", high)
}

// Opens the dialog and types `rough_chimney`, without saving it.
pub fn type_chimney(tab: BrowserTab) {
  tab.click("Add chimney")
  type_range(tab, "Distance from the side", "1.8", "2.1")
  type_range(tab, "Distance from the eaves", "2.4", "2.6")
  type_range(tab, "Width", "0.5", "0.6")
  type_range(tab, "Depth", "0.5", "0.5")
}

pub fn enter_reading(tab: BrowserTab, reading: Str) {
  tab.type("Tape reading", reading)
  tab.click("Save reading")
}

// ## Waiting

// In this time, a request that's 5 seconds late arrives, and each open page shows what has changed.
pub const catch_up_time = 15s

pub fn let_pages_catch_up() { wait(catch_up_time) }

// A page sends a lost call again, and gives up after 30 seconds.
pub fn let_retries_finish() { wait(45s) }
