import test_tabs { BrowserTab, css, open_tab }
import ../page_helpers { totals }
import ../rules/fixtures { tunnel_with }
import ../rules/project { Tunnel }

with test_tabs

fn choose_file(tab: BrowserTab, contents: Str) {
  tab.add_file("job.json", "application/json", contents.bytes)
  tab.click("Project")
  tab.type(css("input[type=file]"), "job.json")
}

fn own_job(size: Size) -> Project {
  Project {
    tunnels: List.filled_by(size, i => Tunnel {
      ..tunnel_with([]),
      id: "own-{i}",
      name: "Lane {i}",
    }),
  }
}

fn open_job(job: Project) -> BrowserTab {
  tab = open_tab("/")
  tab.store(:unsent, "project", json.encode(job))
  tab.reload()
  tab
}

fn start_empty(tab: BrowserTab) {
  tab.click("Project")
  tab.click("Start empty")
}

test "a project that's saved as a file opens again, with its pins and codes" {
  tab = open_tab("/")
  before = totals(tab)
  tab.click("Project")
  tab.click("Save as a file")
  tab.click("Project")
  tab.click("Start empty")
  expect tab.is_visible("No tunnels yet")
  choose_file(tab, tab.downloads()[0].text())
  expect totals(tab) == before
}

test "a file that isn't a sound project changes nothing" {
  tab = open_tab("/")
  saved = json.encode(example_project())
  choose_file(
    tab,
    each("\{}", saved.replace("14200", "5000"), saved.replace("mill-race", "tanners-lane")),
  )
  expect tab.is_visible("That isn't a saved project, so nothing has changed.")
  expect tab.is_disabled("Undo")
}

test "starting empty asks first, and says how many tunnels will go" {
  tab = open_job(own_job(2))
  start_empty(tab)
  expect tab.is_visible("2 tunnels will go. You can undo this only until you reload.")
  tab.click("Cancel")
  expect tab.count(css("nav small")) == 2 and tab.is_disabled("Undo")
  tab.reload()
  expect tab.count(css("nav small")) == 2

  start_empty(tab)
  tab.click("Remove 2 tunnels")
  expect tab.is_visible("No tunnels yet")
  tab.click("Undo")
  expect tab.count(css("nav small")) == 2
}

test "on a first visit, starting empty doesn't ask" {
  tab = open_tab("/")
  start_empty(tab)
  expect tab.count(css("dialog")) == 0 and tab.is_visible("No tunnels yet")
}
