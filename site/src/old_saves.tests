// What the page saved before there were jobs.
import test_tabs { BrowserTab, css, open_tab }
import ./testing/filling { add_job }
import ./testing/opening { open_saved }
import ./testing/reading { count, job_counts, listed_moves, starred_things }

with test_tabs

// That page wrote this for its sample, with the tip's move being tried.
const old_save: [u8] = embed "rules/save_before_jobs.json"

fn open_old(is_backup: Bool) -> BrowserTab {
  if not is_backup { return open_saved(old_save.utf8_lossy()) }
  tab = open_tab("/")
  tab.add_file("unit.json", "application/json", old_save)
  tab.click("My unit")
  tab.type("Open a backup", "unit.json")
  tab.click("Replace")
  tab
}

test "an old save or backup opens with one job, which has its stars, and with its move" {
  set_time_limit(120s)
  tab = open_old(each(false, true))
  expect tab.count(css(".alert")) == 0 and count(tab) == "6" and job_counts(tab) == "Next job 6"
  expect starred_things(tab)
    == ["Fairy lights", "Extension cords", "Table numbers", "Glass cake stand", "Eucalyptus"]
  expect listed_moves(tab) == ["Put String lights on top of Chair sashes (Left wall)."]
  add_job(tab, "Gala")
  tab.click("Star Easels")
  expect job_counts(tab) == "Next job 6, Gala 2"
  tab.click("Put it all back")
  expect job_counts(tab) == "Next job 13, Gala 2"
}
