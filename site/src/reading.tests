// How the page tests read the page back.
import test_tabs { BrowserTab, css }

pub fn count(tab: BrowserTab) -> Text { tab.texts(css("#count")).join(" ") }

// The names of the boxes that have this status, in the outline's order.
pub fn lit(tab: BrowserTab, status: Str) -> List<Text> {
  tab.texts(css(".box[data-status={status}] .name"))
}
