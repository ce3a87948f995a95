import test_tabs { BrowserTab, css, open_tab }
import ../page_helpers { open_job, open_with, placed, totals }
import ../rules/fixtures { both_gave_up, tie_of, tunnel_with }
import ../rules/project { Tunnel }

with test_tabs

fn choose_file(tab: BrowserTab, contents: Str) {
  tab.add_file("job.json", "application/json", contents.bytes)
  tab.click("Project")
  tab.type(css("input[type=file]"), "job.json")
}

fn own_job(size: Size) -> Project {
  Project {
    tunnels: List.filled_by(size, i => Tunnel {
      ..tunnel_with([]),
      id: "own-{i}",
      name: "Lane {i}",
    }),
  }
}

fn start_empty(tab: BrowserTab) {
  tab.click("Project")
  tab.click("Start empty")
}

test "a project that's saved as a file opens again, with its pins and codes" {
  tab = open_tab("/")
  before = totals(tab)
  tab.click("Project")
  tab.click("Save as a file")
  tab.click("Project")
  tab.click("Start empty")
  expect tab.is_visible("No tunnels yet")
  choose_file(tab, tab.downloads()[0].text())
  expect totals(tab) == before
}

test "a project that's saved as a file keeps its ties" {
  tab = open_with(both_gave_up, [tie_of(3060, 7140)])
  tab.click("Project")
  tab.click("Save as a file")
  start_empty(tab)
  tab.click("Remove 1 tunnel")
  choose_file(tab, tab.downloads()[0].text())
  tab.click("Runs and pins")
  expect placed(tab) == ["0.00", "20.00", "30.00", "39.40"]
}

test "a file that isn't a sound project changes nothing" {
  tab = open_tab("/")
  saved = json.encode(example_project())
  choose_file(
    tab,
    each("\{}", saved.replace("14200", "5000"), saved.replace("mill-race", "tanners-lane")),
  )
  expect tab.is_visible("That isn't a saved project, so nothing has changed.")
  expect tab.is_disabled("Undo")
}

test "starting empty asks first, and says how many tunnels will go" {
  tab = open_job(own_job(2))
  start_empty(tab)
  expect tab.is_visible("2 tunnels will go. You can undo this only until you reload.")
  tab.click("Cancel")
  expect tab.count(css("nav small")) == 2 and tab.is_disabled("Undo")
  tab.reload()
  expect tab.count(css("nav small")) == 2

  start_empty(tab)
  tab.click("Remove 2 tunnels")
  expect tab.is_visible("No tunnels yet")
  tab.click("Undo")
  expect tab.count(css("nav small")) == 2
}

test "on a first visit, starting empty doesn't ask" {
  tab = open_tab("/")
  start_empty(tab)
  expect tab.count(css("dialog")) == 0 and tab.is_visible("No tunnels yet")
}

type Way = empty | example | file

fn replace_by(tab: BrowserTab, way: Way) {
  match way {
    :empty => start_empty(tab)
    :example => {
      tab.click("Project")
      tab.click("Load the example")
    }
    :file => choose_file(tab, json.encode(own_job(5)))
  }
}

fn result_of(way: Way) -> Project {
  match way {
    :empty => own_job(0)
    :example => example_project()
    :file => own_job(5)
  }
}

fn saved_job(tab: BrowserTab) -> Project? {
  json.try_decode<Project>(try tab.stored(:unsent, "project"))
}

// Jobs that someone has put work into. The last three are the example, with one change each.
fn worked_on() -> List<Project> {
  var mapped = example_project(), relogged = example_project(), cut_down = example_project()
  mapped.codes.choose("Northway Surveys", "WEEP", :leak)
  relogged.tunnels[1].runs[0].log.add("\n30 CL")
  _ = cut_down.tunnels.pop()
  [own_job(1), own_job(3), mapped, relogged, cut_down]
}

test "however a job with work in it is replaced, it stays until someone agrees" {
  set_time_limit(2m)
  (way, job) = (Way.all[each(0..Way.all.size)], worked_on()[each(0..5)])
  tunnels = ["1 tunnel", "2 tunnels", "3 tunnels"][job.tunnels.size - 1]
  tab = open_job(job)
  for key in ["escape", "enter"] {
    replace_by(tab, way)
    expect tab.has_text(css("dialog"), "{tunnels} will go.") and saved_job(tab) == job
    tab.press(key)
    expect tab.count(css("dialog")) == 0 and saved_job(tab) == job and tab.is_disabled("Undo")
  }

  replace_by(tab, way)
  tab.click("Remove {tunnels}")
  expect saved_job(tab) == result_of(way)
  tab.click("Undo")
  expect saved_job(tab) == job
}

test "an empty job or the unchanged example is replaced without a question" {
  way = Way.all[each(0..Way.all.size)]
  tab = open_job(each(own_job(0), example_project()))
  replace_by(tab, way)
  expect tab.count(css("dialog")) == 0 and saved_job(tab) == result_of(way)
}

test "if another tab adds a tunnel while the question is open, it's asked again" {
  tab = open_job(own_job(2))
  start_empty(tab)
  tab.store(:unsent, "project", json.encode(own_job(3)))
  tab.click("Remove 2 tunnels")
  expect saved_job(tab) == own_job(3)
  tab.click("Remove 3 tunnels")
  expect saved_job(tab) == own_job(0)
}
