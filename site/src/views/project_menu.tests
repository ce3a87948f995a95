import test_tabs { BrowserTab, css, open_tab }
import ../page_helpers { totals }

with test_tabs

fn choose_file(tab: BrowserTab, contents: Str) {
  tab.add_file("job.json", "application/json", contents.bytes)
  tab.click("Project")
  tab.type(css("input[type=file]"), "job.json")
}

test "a project that's saved as a file opens again, with its pins and codes" {
  tab = open_tab("/")
  before = totals(tab)
  tab.click("Project")
  tab.click("Save as a file")
  tab.click("Project")
  tab.click("Start empty")
  expect tab.is_visible("No tunnels yet")
  choose_file(tab, tab.downloads()[0].text())
  expect totals(tab) == before
}

test "a file that isn't a sound project changes nothing" {
  tab = open_tab("/")
  saved = json.encode(example_project())
  choose_file(
    tab,
    each("\{}", saved.replace("14200", "5000"), saved.replace("mill-race", "tanners-lane")),
  )
  expect tab.is_visible("That isn't a saved project, so nothing has changed.")
  expect tab.is_disabled("Undo")
}
