import test_tabs
import ../page_helpers { cells, open_with, totals }
import ../rules/fixtures { run_from }
import ../rules/project { Run }

test "mapping a code settles the pipe round it, for that crew alone" with test_tabs {
  lines = ["0 ST", "10 ZZ S", "25 ZZ F", "50 FH"]
  tab = open_with([run_from(:first, lines), Run { ..run_from(:last, lines), crew: "Night crew" }])
  expect totals(tab) == ["0", "0.00 m", "0.00 m", "100.00 m", "0.00 m"]
  tab.click("Codes")
  expect cells(tab, ".codes", 1) == ["ZZ", "ZZ", "FH", "FH", "ST", "ST"]
  expect cells(tab, ".codes", 4) == ["2", "2", "1", "1", "1", "1"]
  tab.type("Meaning of ZZ for Day crew", "Leak")
  expect totals(tab) == ["1", "35.00 m", "15.00 m", "50.00 m", "0.00 m"]
  tab.type("Meaning of ZZ for Night crew", "View lost")
  tab.reload()
  expect totals(tab) == ["1", "70.00 m", "15.00 m", "0.00 m", "15.00 m"]
}
