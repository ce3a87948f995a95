// What the codes in a log mean. Each crew has its own, and two may use one code differently.
import json { Json }
import unicode

pub table Role | label: Str {
  structural   | "Structural defects"
  water        | "Water"
  service      | "Blockages and others"
  feature      | "Features and notes"
  progress     | "The survey itself"
  unknown      | "Not known"
}

// A kind that isn't `can_be_long` is at one spot, whatever its line says, so that a shaft named S4
// isn't the start of anything.
pub table Kind    | label: Str            | role: Role  | can_be_long: Bool {
  crack           | "Crack"               | :structural | true
  fracture        | "Fracture"            | :structural | true
  hole            | "Hole or broken wall" | :structural | true
  deformation     | "Deformation"         | :structural | true
  collapse        | "Collapse"            | :structural | true
  displaced_joint | "Displaced joint"     | :structural | true
  surface_damage  | "Surface damage"      | :structural | true
  leak            | "Leak"                | :water      | true
  roots           | "Roots"               | :service    | true
  deposits        | "Deposits"            | :service    | true
  obstruction     | "Obstruction"         | :service    | true
  other_defect    | "Other defect"        | :service    | true
  shaft           | "Shaft"               | :feature    | false
  connection      | "Connection"          | :feature    | false
  marker          | "Other landmark"      | :feature    | false
  note            | "Note"                | :feature    | true
  survey_start    | "Survey starts"       | :progress   | false
  survey_end      | "Survey ends"         | :progress   | false
  abandoned       | "Survey abandoned"    | :progress   | false
  view_lost       | "View lost"           | :progress   | true
  unmapped        | "Unmapped code"       | :unknown    | true
}

pub fn Kind.is_defect(self) -> Bool { @role is :structural | :water | :service }

// The claims about sound pipe go by these two columns, so a slip in one would get past them all.
claim every kind: Kind {
  kind.is_defect()
    != (kind is :shaft | :connection | :marker | :note | :unmapped
      or kind is :survey_start | :survey_end | :abandoned | :view_lost)
}

claim every kind: Kind {
  if kind.is_defect() or kind is :view_lost | :unmapped { kind.can_be_long }
}

// These follow the codes that are common in British sewer surveys.
pub table usual_kind(code: Str) -> Kind {
  "CL" or "CC" or "CM" or "CS" or "CRACK"    => :crack
  "FL" or "FC" or "FM" or "FS" or "FRACTURE" => :fracture
  "B" or "H" or "MB" or "HOLE"               => :hole
  "D" or "DV" or "DH"                        => :deformation
  "XP" or "XB" or "COLLAPSE"                 => :collapse
  "JD" or "JDM" or "JDL" or "OJ" or "OJM" or "OJL" => :displaced_joint
  "SW" or "SS" or "MM"                       => :surface_damage
  "IS" or "ID" or "IR" or "IG" or "LEAK"     => :leak
  "RF" or "RT" or "RM" or "ROOTS"            => :roots
  "DE" or "DES" or "DEG" or "DEE" or "DER" or "SILT" => :deposits
  "OB"                                       => :obstruction
  "MH" or "MHF" or "SHAFT"                   => :shaft
  "JN" or "CN"                               => :connection
  "MC" or "SC" or "LC"                       => :marker
  "WL" or "GP" or "REM" or "NOTE"            => :note
  "ST" or "START"                            => :survey_start
  "FH" or "END"                              => :survey_end
  "SA"                                       => :abandoned
  "CU" or "CUW" or "CUS" or "CUD"            => :view_lost
  else                                       => :unmapped
}

// The meanings that the engineer has chosen, by crew and code.
pub type CodeBook { chosen: Map<(Text, Text), Kind> = Map() }
pub CodeBook is Json

pub fn CodeBook.new() -> CodeBook { CodeBook {} }

pub fn CodeBook.kind_of(self, crew: Str, code: Str) -> Kind {
  @chosen.get(key_for(crew, code)) else usual_kind(code)
}

pub fn CodeBook.choose(edit self, crew: Str, code: Str, kind: Kind) {
  @chosen[key_for(crew, code)] = kind
}

pub fn key_for(crew: Str, code: Str) -> (Text, Text) { (unicode.name_key(crew), code) }

test "a choice overrides the usual meaning, for that crew alone" {
  var book = CodeBook()
  book.choose("Night Shift", "CL", :connection)
  expect book.kind_of("night shift ", "CL") == :connection
  expect book.kind_of("Day Shift", "CL") == :crack
  expect book.kind_of("Night Shift", "ZZ") == :unmapped
}
