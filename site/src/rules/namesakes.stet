// Reads a plan from a file or from the browser. An older one may have names that now count as one.
// Refusing it would lose someone's work, so each later namesake gets a number.
import json { Json }
import ./grid { Grid, max_programs }
import ./plan { Chain, Microseconds, Name, Plan, Program, is_same_name, max_chains, max_letters }
import ./windows { SwitchCost }

pub type Bearer = program | chain
pub data Renaming { bearer: Bearer, from: Name, to: Name }
pub data Reading { plan: Plan, renamings: List<Renaming> }

// A Plan's fields and defaults, without its claims. With `json.Unknown` for the fields that aren't
// renamed, some text that a Plan reads would be refused.
data Written {
  title: Name,
  tick_length: Microseconds = 500,
  switch_cost: SwitchCost = 1,
  grid: Grid,
  programs: List<Program> = [],
  chains: List<Chain> = [],
}

Written is Json

pub fn read_numbering(text: Str) -> Reading? {
  var written = try json.try_decode<Written>(text), renamings = List<Renaming>()
  if written.programs.size > max_programs or written.chains.size > max_chains { return none }
  for index, name in told_apart(written.programs.map(it => it.name), :program, edit renamings) {
    written.programs[index].name = copy name
  }

  for index, name in told_apart(written.chains.map(it => it.name), :chain, edit renamings) {
    written.chains[index].name = copy name
  }

  Reading { plan: try json.try_decode<Plan>(json.encode(written)), renamings }
}

pub fn read_plan(text: Str) -> Plan? { read_numbering(text)?.plan }

fn told_apart(
  take names: List<Name>,
  bearer: Bearer,
  edit renamings: List<Renaming>,
) -> List<Name> {
  for index in 0..names.size {
    if not has_name(names[..index], names[index]) { continue }
    to = numbered(names[index], names)
    renamings.push(Renaming { bearer, from: replace(edit names[index], to), to })
  }

  names
}

fn has_name(names: [Name], name: Str) -> Bool { names.any(it => is_same_name(it, name)) }

// The name is cut only as far as its number needs.
fn numbered(name: Str, taken: [Name]) -> Name {
  var number = 2
  loop {
    suffix = " ({number})"
    candidate = "{name.first_chars(max_letters - suffix.size)}{suffix}"
    if not has_name(taken, candidate) { return candidate }
    number += 1
  }
}
