// Reading and pressing the page, for any feature's scenes.
import test_tabs { BrowserTab, css }
import server/scenarios { becomes_true }

// Waits for the banner to have these lines, as it should soon after someone else has acted.
pub fn says(tab: BrowserTab, lines: List<Text>) -> Bool {
  becomes_true(3s, () => tab.texts(css(".verdict strong, .verdict p")) == lines)
}

// The banner of a report that has no signature.
pub const report_with_dana: List<Text> = [
  "Built, not signed",
  "It's with Dana, as ventilation designer.",
]

// What a request's screen offers this person, with any reason that's in a button's place.
pub fn buttons(tab: BrowserTab) -> List<Text> { tab.texts(css(".buttons > *")) }

// Whether one of a gauge's blocks has a width that starts like this.
pub fn has_width(tab: BrowserTab, block: Str, width: Str) -> Bool {
  (tab.attribute(css(".bar {block}"), "style") else "").contains("width: {width}")
}

pub fn press_times(tab: BrowserTab, button: Str, times: Int) {
  for _ in 0..times { tab.click(button) }
}

pub fn press_each(tab: BrowserTab, labels: List<Text>) {
  for label in labels { tab.click(label) }
}
