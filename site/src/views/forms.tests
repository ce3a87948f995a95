// What holds for every form that edits something.
import test_tabs { BrowserTab, open_tab }
import ../page_helpers { open_with }
import ../rules/fixtures { run_from }

with test_tabs

// `clicks` open the form. Each field has its label and a new value.
data Form { clicks: List<Text>, save: Text, fields: List<(Text, Text)> }

const forms = [
  Form {
    clicks: ["Edit tunnel"],
    save: "Save tunnel",
    fields: [
      ("Name", "Dock Road"), ("First shaft", "North"), ("Last shaft", "South"),
      ("Length in metres", "120"),
    ],
  },
  Form {
    clicks: ["Landmarks", "Edit Bend"],
    save: "Save landmark",
    fields: [("Landmark's name", "Kink"), ("Metres from A", "61")],
  },
  Form {
    clicks: ["Runs and pins", "Edit run"],
    save: "Save run",
    fields: [
      ("Crew", "Night crew"),
      ("Camera went in by", "B"),
      ("Date, if known", "2026-11-03"),
      ("Most slip to accept (%)", "5"),
      ("Log", "0 ST\n20 XP"),
    ],
  },
]

fn Form.open_in(self, tab: BrowserTab) {
  for target in @clicks { tab.click(target) }
}

fn Form.fill_in(self, tab: BrowserTab, fields: [(Text, Text)]) {
  for (label, value) in fields { tab.type(label, value) }
}

test "two tabs that change different fields save the same as one that changes them all" {
  set_time_limit(3m)
  form = forms[each(0..forms.size)]
  runs = [run_from(:first, ["0 ST", "40 SA"])]
  alone = open_with(runs)
  form.open_in(alone)
  form.fill_in(alone, form.fields)
  alone.click(form.save)
  expected = alone.stored(:unsent, "project")
  alone.close()

  // Each field is changed in the tab that saves first, and then in the one that saves last.
  (first, rest) = (form.fields[..1], form.fields[1..])
  (sooner, later) = if each(true, false) { (first, rest) } else { (rest, first) }
  (tab, other) = (open_with(runs), open_tab("/"))
  form.open_in(tab)
  form.fill_in(tab, later)
  form.open_in(other)
  form.fill_in(other, sooner)
  other.click(form.save)
  tab.click(form.save)
  expect tab.stored(:unsent, "project") == expected
}
