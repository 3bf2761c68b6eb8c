// Opens a project's screens, and reads what they show.
import test_tabs { BrowserTab, css }
import server/scenarios { TestClient }
import ./workshop { Workshop, beam_named }

pub fn open_board(shop: Workshop, person: TestClient, query: Str = "") -> BrowserTab {
  person.open_tab("/projects/{shop.id}/requests{query}")
}

pub fn open_cutting_list(shop: Workshop) -> BrowserTab {
  shop.lead.open_tab("/projects/{shop.id}/cutting")
}

pub fn beam_address(shop: Workshop, name: Str) -> Text {
  "/projects/{shop.id}/beams/{beam_named(shop, name).id}"
}

// What a request's card on the board says about it.
pub fn findings(tab: BrowserTab, number: Int) -> List<Text> {
  tab.texts(css("#request-{number} .finding"))
}

// The heading and the detail of the question that's open.
pub fn question(tab: BrowserTab) -> List<Text> { tab.texts(css("dialog h2, dialog p")) }

// Each row of the cutting list that's open in this tab.
pub fn rows_to_cut(tab: BrowserTab) -> List<Text> {
  cells = tab.texts(css("tbody td")).filter(text => text != "")
  cells.chunks(7).list().map(row => row.join(" | "))
}

pub fn cutting_list(shop: Workshop) -> List<Text> { rows_to_cut(open_cutting_list(shop)) }

// Each beam's center and depth, as a request's form or its screen lists them.
pub fn run_table(tab: BrowserTab) -> List<Text> {
  cells = tab.texts(css(".run-table tbody td")).filter(text => text != "")
  cells.chunks(3).list().map(row => row.join(" "))
}

// How far across the window the first match is centered, in pixels.
pub fn middle_of(tab: BrowserTab, target: Str) -> F64 {
  box = copy tab.bounding_boxes(target)[0]
  box.x + box.width / 2.0
}
