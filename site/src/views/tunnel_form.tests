import test_tabs { css, open_tab }
import ../page_helpers { open_with, totals }
import ../rules/fixtures { run_from }

with test_tabs

test "a new tunnel is all unsurveyed, and a half-filled form says what it lacks" {
  tab = open_tab("/")
  tab.click("Add a tunnel")
  tab.type("Name", "Dock Road")
  tab.click("Save tunnel")
  expect tab.has_text(css("dialog"), "Give the length in metres")
  tab.type("Length in metres", "84,5")
  tab.click("Save tunnel")
  expect tab.is_visible("Name the tunnel and both its shafts.")
  tab.type("First shaft", "North")
  tab.type("Last shaft", "South")
  tab.click("Save tunnel")
  tab.reload()
  expect tab.is_visible("North to South, 84.50 m")
  expect totals(tab) == ["0", "0.00 m", "0.00 m", "0.00 m", "84.50 m"]
}

test "a tunnel that's made longer gains a gap, and can't be cut short of a landmark" {
  tab = open_with([run_from(:first, ["0 ST", "100 FH"])])
  tab.click("Edit tunnel")
  tab.type("Length in metres", "60")
  tab.click("Save tunnel")
  expect tab.is_visible("Bend is at 60.00 m, so the tunnel has to be longer than that.")
  tab.type("Length in metres", "120")
  tab.click("Save tunnel")
  expect totals(tab) == ["0", "100.00 m", "0.00 m", "0.00 m", "20.00 m"]
}

test "undo brings back a deleted tunnel and opens it" {
  tab = open_tab("/")
  tab.click("Delete tunnel")
  tab.click("Delete tunnel")
  expect tab.texts(css("h1")) == ["No tunnels yet"]
  tab.click("Undo")
  tab.press("ctrl+z")
  expect tab.texts(css("h1")) == ["Tanner's Lane Interceptor"] and tab.is_disabled("Undo")
  tab.click("Redo")
  expect tab.texts(css("nav strong")) == ["Mill Race Culvert"]
}

test "one tab can't undo over another's work, or lose it from an open form" {
  (tab, other) = (open_tab("/"), open_tab("/"))
  tab.click("Edit tunnel")
  tab.type("Name", "Renamed")
  other.click("Open Mill Race Culvert")
  other.click("Delete tunnel")
  tab.click("Save tunnel")
  expect other.texts(css("nav strong")) == ["Renamed"]
  expect other.is_disabled("Undo") and not tab.is_disabled("Undo")
}
