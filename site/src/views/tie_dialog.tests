import test_tabs { BrowserTab, css, open_tab }
import ../page_helpers { cells, open_with, placed, totals }
import ../rules/fixtures { both_gave_up, both_slipped, run_from, tie_of }
import ../rules/project { Run }

with test_tabs

fn open_runs(runs: [Run], ties: [Tie] = []) -> BrowserTab {
  tab = open_with(runs, ties)
  tab.click("Runs and pins")
  tab
}

fn open_tied() -> BrowserTab { open_runs(both_gave_up, [tie_of(3060, 7140)]) }

fn show_run(tab: BrowserTab, number: Int) {
  tab.click(css(".run-choice button", text: "Run {number} · Day crew"))
}

fn partners(tab: BrowserTab) -> List<Text> { cells(tab, ".lines", 9).filter(it => it != "Tie") }

fn prospects(tab: BrowserTab) -> List<Text> { tab.texts(css(".offers td:last-child small")) }

test "a tie is made from one run's table, and removed from the other's" {
  remarked = run_from(:last, ["0 ST", "45.9 CL 9", "51 JN 9 clay", "56.1 SA"])
  tab = open_runs([both_slipped[0], remarked])
  before = totals(tab)
  expect before[0] == "2" and before[4] == "10.20 m"
  tab.click("Tie line 4")
  expect cells(tab, ".offers", 2) == ["Connection", "Crack", "Survey abandoned", "Survey starts"]
  expect cells(tab, ".offers", 3) == ["49.00", "54.10", "43.90", "100.00"]
  expect cells(tab, ".offers", 4) == ["3 (logged 9)", "3 (logged 9)", "", ""]
  expect cells(tab, ".offers", 5) == ["clay", "", "", ""]
  expect prospects(tab)[0] == "Run 1's line moves −1.00 m, and Run 2's +1.00 m."
  tab.click("Tie to Run 2, line 3")
  expect placed(tab) == ["0.00", "10.00", "20.00", "50.00", "55.10", "60.20"]
  expect partners(tab) == ["Run 2 at 51.00 m"] and tab.count(css("dialog")) == 0
  expect totals(tab) == ["1", "89.90 m", "0.10 m", "0.00 m", "10.00 m"]

  show_run(tab, 2)
  expect placed(tab) == ["100.00", "55.00", "50.00", "44.90"]
  tab.click("Untie line 3 from Run 1 at 51.00 m")
  expect totals(tab) == before and partners(tab) == []
}

test "a tie that's refused says why, and can't be made" {
  tab = open_runs([
    run_from(:first, ["0 ST", "57.5 OB", "58 SA"]),
    run_from(:last, ["0 ST", "39.6 OB", "40 SA"]),
  ])
  tab.click("Tie line 2")
  expect prospects(tab)[0].starts_with("Refused: neither log goes on for a metre past it")
  expect prospects(tab)[2] == "Refused: it would land at or beyond B."
  expect tab.is_disabled("Tie to Run 2, line 2")
  tab.click("Cancel")
  expect totals(tab)[4] == "2.00 m" and tab.is_disabled("Undo")
}

test "a note after the camera gave up neither lets a blockage be tied, nor keeps a saved tie" {
  runs = [
    run_from(:first, ["0 ST", "57.5 OB", "58 SA", "58.5 REM rod pushed on"]),
    run_from(:last, ["0 ST", "39.6 OB", "40 SA"]),
  ]
  tab = open_runs(runs, [tie_of(5750, 3960)])
  expect partners(tab) == ["Run 2 at 39.60 m Set aside"] and totals(tab)[4] == "2.00 m"
  expect tab.has_text(css(".queries"), "can't hold: neither log goes on for a metre past it")
  tab.click("Untie line 2 from Run 2 at 39.60 m")
  tab.click("Tie line 2")
  expect prospects(tab)[0].starts_with("Refused: neither log goes on for a metre past it")
  expect tab.is_disabled("Tie to Run 2, line 2")
}

test "a lone run has nothing to tie to" {
  tab = open_runs([both_gave_up[0]])
  tab.click("Tie line 2")
  expect tab.has_text(css("dialog"), "This tunnel has no other run to tie to.")
}

test "a tie outlasts a reload, and follows the tunnel's length" {
  tab = open_runs(both_gave_up)
  tab.click("Tie line 3")
  tab.click("Tie to Run 2, line 2")
  tab.reload()
  tab.click("Runs and pins")
  expect placed(tab) == ["0.00", "20.00", "30.00", "39.40"]
  tab.click("Edit tunnel")
  tab.type("Length in metres", "101")
  tab.click("Save tunnel")
  expect placed(tab)[2] == "30.30"
}

test "both tied readings can be pinned to one landmark" {
  tab = open_tied()
  tab.click("Pin line 3")
  tab.click("Pin to Gully")
  show_run(tab, 2)
  tab.click("Pin line 2")
  tab.click("Pin to Gully")
  expect placed(tab)[1] == "30.00" and partners(tab) == ["Run 1 at 30.60 m"]
  expect tab.count(css(".queries li")) == 0
}

test "reversing a run sets its tie aside, until it's reversed again or the tie is removed" {
  tab = open_tied()
  show_run(tab, 2)
  tab.click("Reverse")
  expect partners(tab) == ["Run 1 at 30.60 m Set aside"] and placed(tab)[1] == "71.40"
  expect tab.has_text(css(".queries"), "Run 1 at 30.60 m and Run 2 at 71.40 m can't hold")
  expect totals(tab)[4] == "25.00 m"
  if each(true, false) {
    tab.click("Reverse")
    expect partners(tab) == ["Run 1 at 30.60 m"] and placed(tab)[1] == "30.00"
  } else {
    tab.click("Untie line 2 from Run 1 at 30.60 m")
    expect partners(tab) == []
  }

  expect tab.count(css(".queries li")) == 0
}

test "a tie goes with its reading or its run, and undo brings it back" {
  tab = open_tied()
  show_run(tab, 2)
  if each(true, false) {
    tab.click("Edit run")
    tab.type("Log", "0 ST\n71.5 JN\n75 SA")
    expect tab.is_visible("Saving takes out 1 tie whose reading is no longer in the log.")
    tab.click("Save run")
  } else {
    tab.click("Delete run")
  }

  show_run(tab, 1)
  expect partners(tab) == [] and placed(tab)[2] == "30.60"
  tab.click("Undo")
  expect partners(tab) == ["Run 2 at 71.40 m"] and placed(tab)[2] == "30.00"
}

test "two tabs can't give one reading two ties, and an open form doesn't drop a new tie" {
  tab = open_runs(both_gave_up)
  (rival, editor) = (open_tab("/"), open_tab("/"))
  for other in [rival, editor] { other.click("Runs and pins") }
  editor.click("Edit run")
  rival.click("Tie line 3")
  tab.click("Tie line 3")
  tab.click("Tie to Run 2, line 2")
  expect prospects(rival) == List.filled(3, Text("Refused: a reading can have only one tie."))
  editor.type("Date, if known", "2026-11-03")
  editor.click("Save run")
  expect partners(tab) == ["Run 2 at 71.40 m"]
}

test "a tie's place is exact in the longest tunnel" {
  tab = open_runs([
    run_from(:first, ["0 ST", "510000.01 JN", "600000 SA"]),
    run_from(:last, ["0 ST", "509999.99 JN", "600000 SA"]),
  ])
  tab.click("Edit tunnel")
  tab.type("Length in metres", "1000000")
  tab.click("Save tunnel")
  tab.click("Tie line 2")
  tab.click("Tie to Run 2, line 2")
  expect placed(tab)[1] == "500000.01"
}

test "a run's table fits a laptop, even with a tie that's set aside" {
  tab = open_tab("/")
  tab.resize(1280, 900)
  tab.click("Runs and pins")
  tab.click("Tie line 10")
  tab.click("Tie to Run 2, line 11")
  tab.click("Reverse")
  expect tab.is_visible("Set aside") and not tab.overflows_horizontally(css(".lines"))
}
