// What the scenes share. share/examples.tests works out the example roof by hand.
import calls { Edit }
import test_tabs { BrowserTab, css }
import server/scenarios { TestClient }
import ../share/examples { plain_standard, rough_outline }
import ../share/standard { Standard }
import ./people { invited }
import ./standards
import ./surveys { Sheet }

// Returns Ann, who is an adviser, and Dee, a designer who has set the standard.
pub fn ann_and_dee() -> (TestClient, TestClient) {
  ((ann, _), (dee, _)) = (invited("ann"), invited("dee", :designer))
  set_standard(dee, plain_standard)
  (ann, dee)
}

pub fn set_standard(designer: TestClient, standard: Standard) {
  before = designer.send(Server.standards.current()).standard
  _ = designer.send(Server.standards.set(Edit.of(before, standard)))
}

// Returns the id of a new survey, which has 15 certain panels and 3 doubtful ones.
pub fn start_survey(adviser: TestClient, address: Str = "4 Elm Row") -> Text {
  adviser.send(Server.surveys.start(address, rough_outline))
}

pub fn sheet(client: TestClient, id: Str) -> Sheet { client.send(Server.surveys.get(id)).sheet }

pub fn counts(tab: BrowserTab) -> Text { tab.texts(css(".counts > span")).join(", ") }

pub fn type_range(tab: BrowserTab, label: Str, low: Str, high: Str) {
  tab.type("{label} from", low)
  tab.type("{label} to", high)
}
