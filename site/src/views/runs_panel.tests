import test_tabs { BrowserTab, css, open_tab }
import ../page_helpers { cells, open_job, open_with, placed, totals }
import ../rules/fixtures { coding_sheet, run_from, tie_of, tunnel_with }
import ../rules/project { Landmark, Pin, Project }

with test_tabs

test "a log from the far shaft is previewed as it's written, and then placed in reverse" {
  tab = open_with([])
  tab.click("Paste a log")
  tab.type("Crew", "Night crew")
  tab.type("Log", "0\tST\n10\tCL\t3\tS1\n25\tCL\t12\tF1\n40\tSA")
  expect cells(tab, ".preview", 2)
    == ["Survey starts", "Crack, start 1", "Crack, finish 1", "Survey abandoned"]
  expect cells(tab, ".preview", 3) == ["", "3", "12", ""]
  tab.click("Save run")
  expect tab.is_visible("Choose the shaft that the camera went in by.")
  tab.type("Camera went in by", "B")
  tab.click("Save run")
  expect cells(tab, ".lines", 4) == ["0.00", "10.00", "25.00", "40.00"]
  expect placed(tab) == ["100.00", "90.00", "75.00", "60.00"]
  expect cells(tab, ".lines", 6) == ["", "9 (logged 3)", "12", ""]
  expect totals(tab) == ["1", "25.00 m", "15.00 m", "0.00 m", "60.00 m"]
}

test "a saved coding sheet reads the same in the schedule, the run's table and the preview" {
  tab = open_with([run_from(:last, coding_sheet)])
  expect cells(tab, ".schedule", 5).filter(clock => clock != "") == ["8 to 11", "9"]
  expect totals(tab) == ["2", "80.00 m", "0.00 m", "0.00 m", "20.00 m"]
  expect tab.has_text(css(".queries"), "In the tunnel, that's 60.00 to 80.00 m.")
  tab.click("Runs and pins")
  expect cells(tab, ".lines", 6) == ["", "9 (logged 3)", "", "", "8 to 11 (logged 1 to 4)", ""]
  tab.click("Edit run")
  expect cells(tab, ".preview", 3) == ["", "3", "", "", "1 to 4", ""]
}

test "reversing mirrors the schedule, and reversing again restores it" {
  tab = open_with([run_from(:first, ["0 ST", "10 IR 3", "40 SA"])])
  before = tab.texts(css(".schedule tbody tr"))
  tab.click("Runs and pins")
  tab.click("Reverse")
  tab.click("Schedule")
  expect cells(tab, ".schedule", 1)
    == ["Not surveyed", "Survey abandoned", "Sound", "D1 Leak", "Sound"]
  expect cells(tab, ".schedule", 3) == ["60.00", "", "90.00", "", "100.00"]
  expect cells(tab, ".schedule", 4) == ["60.00", "", "30.00", "", "10.00"]
  expect cells(tab, ".schedule", 5) == ["", "", "", "9", ""]
  expect tab.attribute(css(".clock-face path"), "transform") == "rotate(270)"
  tab.click("Runs and pins")
  tab.click("Reverse")
  tab.click("Schedule")
  expect tab.texts(css(".schedule tbody tr")) == before
}

const older_sheet = ["Distance,To (m),Code", "0,,ST", "50,55,DES", "60,,XP", "62,,SA"]

// This was saved before the pinned line of its first run came to be refused.
fn older_job() -> Project {
  pin = Pin { cable: 5000, anchor: :landmark("drain") }
  var tunnel =
    tunnel_with([run_from(:first, older_sheet, [pin]), run_from(:last, ["0 ST", "39 SA"])])
  tunnel.save_landmark(Landmark { id: "drain", name: "Drain", at: 4600 })
  Project { tunnels: [tunnel] }
}

fn mend_older_sheet(tab: BrowserTab) {
  tab.click("Edit run")
  tab.type("Log", older_sheet.join("\n").replace("To (m)", "Until"))
  tab.click("Save run")
}

test "reversing twice keeps the pin on a line that's now refused" {
  tab = open_job(older_job())
  tab.click("Runs and pins")
  tab.click("Reverse")
  tab.click("Reverse")
  mend_older_sheet(tab)
  expect placed(tab) == ["0.00", "46.00", "56.00", "58.00"]
  expect cells(tab, ".lines", 8) == ["Pin", "Drain", "Pin", "Pin"]
  tab.click("Schedule")
  expect cells(tab, ".schedule", 1)[5..7] == ["Survey abandoned", "Not surveyed"]
  expect cells(tab, ".schedule", 2)[6] == "58.00" and cells(tab, ".schedule", 3)[6] == "61.00"
}

test "pinning and unpinning another line keeps the pin on one that's now refused" {
  tab = open_job(older_job())
  tab.click("Runs and pins")
  tab.click("Pin line 2")
  tab.click("Pin to A")
  tab.click("Unpin line 2 from A")
  mend_older_sheet(tab)
  expect cells(tab, ".lines", 8) == ["Pin", "Drain", "Pin", "Pin"]
}

test "a log with a bad line isn't saved, and Escape asks before it's thrown away" {
  tab = open_with([run_from(:first, ["0 ST", "40 SA"])])
  tab.click("Runs and pins")
  tab.click("Edit run")
  tab.type("Log", "0 ST\n92 CL\n50 SA")
  tab.click("Save run")
  expect tab.has_text(css(".mistakes"), "Line 3: This reading is less than the one before it.")
  tab.press("escape")
  tab.click("Keep editing")
  expect tab.value("Log") == "0 ST\n92 CL\n50 SA"
  tab.press("escape")
  tab.click("Discard")
  expect tab.count(css("dialog")) == 0 and totals(tab)[1] == "40.00 m"
}

test "a saved log with an end distance counts as no survey, and its form says how to mend it" {
  tab = open_with([run_from(:first, ["Distance,To (m),Code", "0,,ST", "20,45,DES", "100,,FH"])])
  expect totals(tab) == ["0", "0.00 m", "0.00 m", "0.00 m", "100.00 m"]
  expect tab.has_text(css(".queries"), "line 3 can't be read.")
  tab.click("Open run")
  tab.click("Edit run")
  expect tab.has_text(css(".mistakes"), "Line 3: This row has two distances or two codes.")
}

test "an end distance under another title is a note, and its column has a query" {
  tab = open_with([run_from(:first, ["Distance,End (m),Code", "0,,ST", "20,60,DES", "100,,FH"])])
  expect totals(tab) == ["1", "100.00 m", "0.00 m", "0.00 m", "0.00 m"]
  expect tab.count(css(".queries li")) == 1 and tab.has_text(css(".queries"), "titled End (m)")
  tab.click("Open run")
  expect cells(tab, ".lines", 1) == ["Survey starts", "Deposits", "Survey ends"]
  expect cells(tab, ".lines", 7) == ["", "End (m): 60", ""]
}

test "a shaft's name shows in the run's table and the preview, and a defect's mark doesn't" {
  tab = open_with([run_from(:first, ["0 ST", "40 CL S1 fine", "100 MH S4 north"])])
  tab.click("Runs and pins")
  expect cells(tab, ".lines", 7) == ["", "fine", "S4 north"]
  tab.click("Edit run")
  expect cells(tab, ".preview", 4) == ["", "fine", "S4 north"]
}

test "a log can come from a file, and replaces the one that's being edited" {
  tab = open_with([run_from(:first, ["0 ST", "40 SA"])])
  tab.click("Runs and pins")
  tab.click("Edit run")
  tab.add_file("run.csv", "text/csv", "Distance;Code\r\n0;ST\r\n55,5;SA\r\n".bytes)
  tab.drop_files(css(".log-field"), ["run.csv"])
  tab.click("Save run")
  expect tab.count(css(".run-choice button")) == 1 and totals(tab)[1] == "55.50 m"
}

test "a file whose lines end in carriage returns is read, and marked, line by line" {
  tab = open_with([])
  tab.click("Paste a log")
  tab.add_file("run.txt", "text/plain", "0 ST\r20 JN\rfog\r100 FH".bytes)
  tab.drop_files(css(".log-field"), ["run.txt"])
  expect tab.has_text(css(".mistakes"), "Line 3: Begin with a cable reading")
}

test "a word processor's spaces and line breaks don't upset the marking of bad lines" {
  tab = open_with([])
  tab.click("Paste a log")
  tab.type("Log", "0 ST\nfog\u{a0}\u{a0}é\u{2028}rain all day\né")
  expect tab.texts(css(".mistakes b")) == ["Line 2:", "Line 3:", "Line 4:"]
}

test "what a deleted run saw is no longer sound" {
  tab = open_with([run_from(:first, ["0 ST", "40 SA"]), run_from(:last, ["0 ST", "25 SA"])])
  tab.click("Runs and pins")
  tab.click(css(".run-choice button", text: "Run 2 · Day crew"))
  tab.click("Delete run")
  expect totals(tab) == ["0", "40.00 m", "0.00 m", "0.00 m", "60.00 m"]
  tab.click("Delete run")
  expect tab.has_text(css("main"), "Nobody has surveyed this tunnel yet.")
}

test "dating a run doesn't put back the log that another tab has just corrected" {
  tab = open_with([run_from(:first, ["0 ST", "40 SA"])])
  other = open_tab("/")
  for either in [tab, other] {
    either.click("Runs and pins")
    either.click("Edit run")
  }

  other.type("Log", "0 ST\n20 XP\n40 SA")
  other.click("Save run")
  tab.type("Date, if known", "2026-11-03")
  tab.click("Save run")
  expect cells(other, ".lines", 3) == ["ST", "XP", "SA"]
}

test "editing a log warns of the pins and the tie that go, and one Undo brings them all back" {
  pins = [
    Pin { cable: 6100, anchor: :landmark("bend") },
    Pin { cable: 10_200, anchor: :shaft(:last) },
  ]
  runs = [
    run_from(:first, ["0 ST", "30.6 JN", "61 JN", "102 MH"], pins),
    run_from(:last, ["0 ST", "70 JN", "75 SA"]),
  ]
  tab = open_with(runs, [tie_of(3060, 7000)])
  tab.click("Runs and pins")
  tab.click("Edit run")
  tab.type("Log", "0 ST\n31 JN\n100 MH")
  expect tab.texts(css("dialog .warning")) == [
    "Saving takes out 2 pins whose reading is no longer in the log.",
    "Saving takes out 1 tie whose reading is no longer in the log.",
  ]
  tab.click("Save run")
  expect placed(tab) == ["0.00", "31.00", "100.00"]
  tab.click("Undo")
  expect placed(tab) == ["0.00", "30.07", "60.00", "100.00"]
  expect cells(tab, ".lines", 8) == ["Pin", "Pin", "Bend", "B"]
  expect cells(tab, ".lines", 9) == ["Tie", "Run 2 at 70.00 m", "Tie", "Tie"]
}

test "the form warns of a pin that would go, even while another line is refused" {
  pin = Pin { cable: 6100, anchor: :landmark("bend") }
  tab = open_with([run_from(:first, ["0 ST", "61 JN"], [pin])])
  tab.click("Runs and pins")
  tab.click("Edit run")
  tab.type("Log", "0 ST\nfog")
  expect tab.is_visible("Saving takes out 1 pin whose reading is no longer in the log.")
}

test "pinning or unpinning takes out an older job's pin on a reading that its log doesn't have" {
  pins = [
    Pin { cable: 2900, anchor: :landmark("gully") },
    Pin { cable: 6100, anchor: :landmark("bend") },
  ]
  tab = open_with([run_from(:first, ["0 ST", "14.5 JN", "61 JN"], pins)])
  tab.click("Runs and pins")
  expect placed(tab) == ["0.00", "15.00", "60.00"]
  if each(true, false) {
    tab.click("Pin line 1")
    tab.click("Pin to A")
    expect placed(tab) == ["0.00", "14.26", "60.00"]
  } else {
    tab.click("Unpin line 3 from Bend")
    expect placed(tab) == ["0.00", "14.50", "61.00"]
  }
}

test "Undo goes back only 100 changes" {
  set_time_limit(3m)
  tab = open_with([run_from(:first, ["0 ST", "40 SA"])])
  tab.click("Runs and pins")
  for _ in 0..101 { tab.click("Reverse") }
  for _ in 0..100 { tab.click("Undo") }
  expect tab.is_disabled("Undo") and tab.has_text(css("main"), "Day crew went in by B")
}
