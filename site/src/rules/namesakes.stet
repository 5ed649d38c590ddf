// Text in which two programs have one name. Such a file is refused, but earlier versions of the
// page opened it and kept it, so a browser may still hold one.
import json { Json }
import ./grid { max_programs }
import ./plan { Name, Plan, Program, is_same_name }

// As much of a name as leaves room for a number after it.
const max_stem_bytes = 35

data Roster { programs: List<Program> }
Roster is Json

fn programs_in(text: Str) -> List<Program>? {
  roster = try json.try_decode<Roster>(text)
  if roster.programs.size <= max_programs { roster.programs } else { none }
}

fn has_name(programs: [Program], name: Str) -> Bool {
  programs.any(program => is_same_name(program.name, name))
}

// The first name in a plan's text that an earlier program has too.
pub fn repeated_name(text: Str) -> Name? {
  programs = try programs_in(text)
  for index, program in programs {
    if has_name(programs[..index], program.name) { return program.name }
  }

  none
}

// Reads the plan that the browser kept. Refusing it would lose someone's work, so a program that
// has an earlier one's name gets a number.
pub fn read_numbering(text: Str) -> Plan? {
  if repeated_name(text) is none { return json.try_decode<Plan>(text) }
  var programs = try programs_in(text), tree = try json.Tree.read_json(text)
  for index in 0..programs.size {
    if has_name(programs[..index], programs[index].name) {
      programs[index].name = numbered(programs[index].name, programs)
    }
  }

  roster = try json.Tree.read_json(json.encode(Roster { programs }))
  _ = tree.put("programs", try roster.get("programs"))
  json.try_decode<Plan>(tree.json())
}

fn numbered(name: Str, programs: [Program]) -> Name {
  stem = name.first_bytes(max_stem_bytes)
  var number = 2
  while has_name(programs, "{stem} ({number})") { number += 1 }
  "{stem} ({number})"
}
