// How the page tests open a tab on a plan of their own, or on a screen of their own.
import json
import test_tabs { BrowserTab, open_blank_tab }
import ../rules/plans { Plan }

// With `is_still`, nothing glides, so a box is where it's going at once.
pub data Screen { width: Int, height: Int, is_touch: Bool = false, is_still: Bool = false }

// A tab that hasn't visited the page yet.
pub fn blank_tab(screen: Screen?) -> BrowserTab {
  tab = open_blank_tab()
  if screen is some(it) {
    if it.is_touch { tab.add_touch_screen() }
    tab.resize(it.width, it.height)
    if it.is_still { tab.set_reduced_motion(true) }
  }

  tab
}

pub fn open_sample(screen: Screen) -> BrowserTab {
  tab = blank_tab(screen)
  tab.visit("/")
  tab
}

// The browser holds this text, which needn't be a plan.
pub fn open_saved(text: Str, screen: Screen? = none) -> BrowserTab {
  tab = blank_tab(screen)
  tab.store(:local, "plan", text)
  tab.visit("/")
  tab
}

pub fn open_plan(plan: Plan, screen: Screen? = none) -> BrowserTab {
  open_saved(text_of(plan), screen: screen)
}

// A page that's open hears this as another tab's change.
pub fn store_plan(tab: BrowserTab, plan: Plan) { tab.store(:local, "plan", text_of(plan)) }

pub fn text_of(plan: Plan) -> Text { json.encode(plan.saved()) }
