// How the page tests fill in the forms.
import test_tabs { BrowserTab, css, open_tab }

// A new tab, with the form of the box that has this name.
pub fn open_form_of(box: Str) -> BrowserTab {
  tab = open_tab("/")
  for label in [box, "Edit box"] { tab.click(label) }
  tab
}

pub fn enter(tab: BrowserTab, text: Str) {
  tab.type("Things inside", text)
  tab.press("enter")
}

pub fn paste_over(tab: BrowserTab, field: Str, text: Str) {
  tab.press_in(field, "ctrl+a")
  tab.paste(field, text)
}

// This puts its name in the field, to be corrected.
pub fn click_thing(tab: BrowserTab, name: Str) { tab.click(css("dialog *", text: name)) }

pub fn correct(tab: BrowserTab, name: Str, to: Str) {
  click_thing(tab, name)
  enter(tab, to)
}

pub fn add_job(tab: BrowserTab, name: Str) {
  tab.click("Add a job")
  tab.type("Job name", name)
  tab.click("Save")
}
