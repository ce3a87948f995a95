import json
import test_tabs { BrowserTab, css, open_tab }
import ./rules/fixtures { tied }
import ./rules/project { Project, Run, Tie }

// Opens the page on a job that was saved in the browser.
pub fn open_job(job: Project) -> BrowserTab {
  tab = open_tab("/")
  tab.store(:unsent, "project", json.encode(job))
  tab.reload()
  tab
}

// The same, for a job that has just the fixtures' tunnel, which is 100 m long.
pub fn open_with(runs: [Run], ties: [Tie] = []) -> BrowserTab {
  open_job(Project { tunnels: [tied(runs, ties)] })
}

// These are the count of defects, and then the sound, defective, unconfirmed and unsurveyed
// lengths.
pub fn totals(tab: BrowserTab) -> List<Text> { tab.texts(css(".totals dd")) }

// The cells in one column of a table, counting from 1.
pub fn cells(tab: BrowserTab, table: Str, number: Int) -> List<Text> {
  tab.texts(css("{table} tbody tr > :nth-child({number})"))
}

// Where each line in a run's table is, in metres from the first shaft.
pub fn placed(tab: BrowserTab) -> List<Text> { cells(tab, ".lines", 5) }
