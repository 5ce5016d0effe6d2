// How the page tests read the page back.
import test_tabs { BrowserTab, css }
import ../rules/plans { Plan }

pub fn count(tab: BrowserTab) -> Text { tab.texts(css("#count")).join(" ") }

// The names of the boxes that have this status, in the outline's order.
pub fn lit(tab: BrowserTab, status: Str) -> List<Text> {
  tab.texts(css(".box[data-status={status}] .name"))
}

// A row of the outline, as "a, b | c", where a bar parts the stacks.
pub fn row(tab: BrowserTab, name: Str) -> Text {
  lines = tab.texts(css(".unit-row[aria-label='{name}'] :is(h3, .box .name)"))
  stacks = lines.split_where(line => line.starts_with("Stack "))
  stacks.filter(names => not names.is_empty()).map(names => names.join(", ")).join(" | ")
}

pub fn listed_moves(tab: BrowserTab) -> List<Text> { tab.texts(css(".tryout li")) }

pub fn lifted_count(tab: BrowserTab) -> Int { tab.count(css(".lifted")) }

pub fn refusals(tab: BrowserTab) -> Int { tab.count(css(".toast[data-kind=error]")) }

// Each job with its count, as "Gala 2, Fair 0".
pub fn job_counts(tab: BrowserTab) -> Text {
  tab.texts(css(".job-name, .job-count b")).chunks(2).map(pair => pair.join(" ")).join(", ")
}

pub fn chosen_job(tab: BrowserTab) -> Text {
  tab.texts(css(".job[aria-pressed=true] .job-name")).join(", ")
}

pub fn starred_things(tab: BrowserTab) -> List<Text> { tab.texts(css(".thing[aria-pressed=true]")) }

// The texts of these parts of the box that's open.
pub fn opened(tab: BrowserTab, parts: Str) -> List<Text> {
  tab.texts(css(".box:has(.lid[aria-expanded=true]) :is({parts})"))
}

pub fn things_inside(tab: BrowserTab) -> List<Text> { opened(tab, ".thing") }

pub fn starred_inside(tab: BrowserTab) -> List<Text> { opened(tab, ".thing[aria-pressed=true]") }

// The things that a box's form lists.
pub fn form_things(tab: BrowserTab) -> List<Text> {
  tab.texts(css(".chip")).map(chip => chip.replace("×", "").trim())
}

pub fn saved_plan(tab: BrowserTab) -> Plan? { Plan.from_text(try tab.stored(:local, "plan")) }
