import test_tabs { css, open_tab }
import ./page_helpers { cells, open_with, totals }
import ./rules/fixtures { run_from }

with test_tabs

test "the example's totals add up to its tunnel" {
  tab = open_tab("/")
  expect tab.is_visible("Shaft 14 to Shaft 15, 142.00 m")

  // The long defects are 11.55 m, 12.74 m and 8.40 m, and the fracture's two sightings are 0.20 m
  // apart. The camera was under water for 12 m.
  expect totals(tab) == ["8", "81.61 m", "32.89 m", "15.50 m", "12.00 m"]
}

test "each tunnel has its own schedule, and the open one outlasts a reload" {
  tab = open_tab("/")
  expect tab.texts(css("nav small")) == ["12.00 m not surveyed", "17.60 m not surveyed"]
  tab.click("Open Mill Race Culvert")
  tab.reload()
  expect tab.texts(css("h1")) == ["Mill Race Culvert"]
  expect cells(tab, ".schedule", 2) == [
    "0.00", "5.20", "12.70", "21.00", "26.40", "26.40", "44.00", "44.00", "44.00", "50.70", "50.70",
    "59.20", "59.20",
  ]
}

test "the example's query leads to where it's settled" {
  tab = open_tab("/")
  expect tab.count(css(".queries li")) == 1
  tab.click("Map codes")
  tab.type("Meaning of WEEP for Northway Surveys", "Leak")
  expect tab.count(css(".queries li")) == 0
  expect totals(tab) == ["9", "97.11 m", "32.89 m", "0.00 m", "12.00 m"]
}

test "every section fits a phone" {
  tab = open_tab("/")
  tab.resize(390, 800)
  for section in ["Schedule", "Runs and pins", "Landmarks", "Codes"] {
    tab.click(section)
    expect not tab.overflows_horizontally(css("html"))
  }
}

test "the example doesn't quietly stand in for a damaged project" {
  tab = open_tab("/")
  tab.store(:unsent, "project", "damaged")
  tab.reload()
  expect tab.is_visible("The project in this browser couldn't be read, so this is the example.")
}

test "random use doesn't break the page" {
  set_time_limit(3m)
  tab = open_tab("/")
  tab.click(each("Runs and pins", "Landmarks", "Codes"))
  tab.run_random_steps(40)
}

test "a query opens the run that it's about" {
  tab = open_with([run_from(:first, ["0 ST", "40 SA"]), run_from(:last, ["0 CL S", "25 SA"])])
  tab.click("Open run")
  expect cells(tab, ".lines", 3) == ["CL", "SA"]
}

test "a tunnel's bar in the list is divided as the tunnel is" {
  tab = open_with([run_from(:first, ["0 ST", "40 SA"]), run_from(:last, ["0 ST", "25 SA"])])
  whole = tab.bounding_box(css("nav .bar")).width
  widths = [1, 2, 3].map(n => tab.bounding_box(css("nav .bar > :nth-child({n})")).width)
  expect widths.map(width => (width / whole * 100.0).round()) == [40.0, 35.0, 25.0]
}

test "the help explains ties and their limits" {
  tab = open_tab("/")
  tab.click("Help")
  expect tab.has_text(css(".help"), "A tie's distance is worked out and not measured.")
}

test "the help says that the report is in tenths" {
  tab = open_tab("/")
  tab.click("Help")
  expect tab.has_text(css(".help"), "The HTML report gives its distances to a tenth of a metre")
}

test "the job in README.md is exported as it shows" {
  tab = open_tab("/")
  tab.click("Add a tunnel")
  tab.type("Name", "Dock Road")
  tab.type("First shaft", "A")
  tab.type("Last shaft", "B")
  tab.type("Length in metres", "100")
  tab.click("Save tunnel")
  from_a: List<Str> = [
    "0     ST",
    "20.4  CL  3  S1  hairline",
    "30.6  CL  3  F1",
    "51    JN  9",
    "61.2  SA",
  ]
  from_b: List<Str> = ["Distance,Code,Clock,Remarks", "0,ST,,", "10,IR,3,at joint", "25,SA,,"]
  for (crew, shaft, lines) in [("Day crew", "A", from_a), ("Night crew", "B", from_b)] {
    tab.click("Paste a log")
    tab.type("Crew", crew)
    tab.type("Camera went in by", shaft)
    tab.type("Log", lines.join("\n"))
    tab.click("Save run")
  }

  tab.click(css(".run-choice button", text: "Run 1 · Day crew"))
  tab.click("Pin line 4")
  tab.type("Landmark's name", "Drain")
  tab.type("Metres from A", "50")
  tab.click("Add and pin")
  tab.click("Export")
  tab.click("Schedule for a spreadsheet (CSV)")
  file = tab.downloads()[0]
  expect file.name == "Dock Road.csv"
  expect file.text().trim_prefix("\u{feff}").lines() == [
    "Tunnel,Ref,Finding,From (m from A),To (m),Length (m),Clock (facing B),As logged,Notes",
    "Dock Road,,Sound,0.00,20.00,20.00,,,",
    "Dock Road,D1,Crack,20.00,30.00,10.00,3,Run 1: CL at 20.40 to 30.60 m,hairline",
    "Dock Road,,Sound,30.00,60.20,30.20,,,",
    "Dock Road,,Connection,50.00,50.00,0.00,9,Run 1: JN at 51.00 m,",
    "Dock Road,,Survey abandoned,60.20,60.20,0.00,,Run 1: SA at 61.20 m,",
    "Dock Road,,Not surveyed,60.20,75.00,14.80,,,",
    "Dock Road,,Survey abandoned,75.00,75.00,0.00,,Run 2: SA at 25.00 m,",
    "Dock Road,,Sound,75.00,90.00,15.00,,,",
    "Dock Road,D2,Leak,90.00,90.00,0.00,9,Run 2: IR at 10.00 m,As seen from B: at joint",
    "Dock Road,,Sound,90.00,100.00,10.00,,,",
    "Dock Road,,Run 1,,,,,,Day crew went in by A.",
    "Dock Road,,Run 2,,,,,,\"Night crew went in by B, so the run is reversed and its clock positions are mirrored.\"",
  ]
}
