import test_tabs { BrowserTab, css }
import ../page_helpers { cells, open_with, placed, totals }
import ../rules/fixtures { run_from }

with test_tabs

// The bend is 40 m from B, and this run met it at 38 m of cable.
fn open_pinned_run() -> BrowserTab {
  tab = open_with([run_from(:last, ["0 ST", "19 CL", "38 LC", "50 SA"])])
  tab.click("Runs and pins")
  tab.click("Pin line 3")
  tab.click("Pin to Bend")
  tab
}

test "a pin stretches what's before it and shifts what's after, until it's taken out" {
  tab = open_pinned_run()
  expect placed(tab) == ["100.00", "80.00", "60.00", "48.00"]
  tab.click("Unpin line 3 from Bend")
  expect placed(tab) == ["100.00", "81.00", "62.00", "50.00"]
}

test "a pin that would change the order is refused, and leaves no landmark behind" {
  tab = open_pinned_run()
  tab.click("Pin line 2")
  expect tab.texts(css(".places small"))
    == ["moves it −20.00 m, taking its pin", "moves it +20.00 m", "out of order", "out of order"]
  expect tab.is_disabled("Pin to Gully")
  tab.type("Landmark's name", "Vent")
  tab.type("Metres from A", "59")
  tab.click("Add and pin")
  expect tab.is_visible("A pin there would put this run's observations out of order.")
  tab.type("Metres from A", "80.5")
  tab.click("Add and pin")
  expect placed(tab) == ["100.00", "80.50", "60.00", "48.00"]
  tab.click("Landmarks")
  expect cells(tab, ".landmarks", 2) == ["30.00", "60.00", "80.50"]
  expect cells(tab, ".landmarks", 3) == ["No run", "Run 1 at 38.00 m", "Run 1 at 19.00 m"]
}

test "a pin follows its landmark, and goes with it" {
  tab = open_pinned_run()
  tab.click("Landmarks")
  tab.click("Edit Bend")
  tab.type("Metres from A", "100")
  tab.click("Save landmark")
  expect tab.is_visible("Give a distance between the shafts, which are 100.00 m apart.")
  tab.type("Metres from A", "61")
  tab.click("Save landmark")
  expect totals(tab)[4] == "49.00 m"
  tab.click("Delete Bend")
  expect totals(tab)[4] == "50.00 m"
}

test "a pinned run that's turned the wrong way vouches for nothing, and keeps its pins" {
  tab = open_pinned_run()
  tab.click("Reverse")
  expect totals(tab) == ["1", "0.00 m", "0.00 m", "0.00 m", "100.00 m"]
  tab.click("Reverse")
  expect placed(tab) == ["100.00", "80.00", "60.00", "48.00"]
}

test "editing a log keeps its pins, and warns before it drops one" {
  tab = open_pinned_run()
  tab.click("Edit run")
  tab.type("Log", "0 ST\n39 LC")
  expect tab.is_visible("Saving takes out 1 pin whose reading is no longer in the log.")
  tab.type("Log", "0 ST\n38 LC")
  tab.click("Save run")
  expect placed(tab) == ["100.00", "60.00"]
}

test "a stretch that's over the run's own limit is queried" {
  tab = open_pinned_run()
  tab.click("Edit run")
  tab.type("Most slip to accept (%)", "5")
  tab.click("Save run")
  expect tab.has_text(css(".queries"), "by +5.3%, and its limit is 5%")
  expect totals(tab)[1] == "0.00 m"
}
