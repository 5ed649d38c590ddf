// The changes that fields and buttons make to the title, the computer and its programs, and what
// the page says about them. One that returns false was refused, and has said why.
import locale
import widgets/toasts
import ../rules/grid { CoreCount, Cycle }
import ../rules/periods { Budget, Offset, PeriodLength }
import ../rules/plan { Microseconds, Name, Program }
import ../rules/topping_up { topped_up }
import ../rules/windows { SwitchCost }
import ./document
import ./notices
import ./painting

pub fn set_title(title: Name) { document.change(it => it.title = copy title) }

pub fn set_tick_length(length: Microseconds) -> Bool {
  document.change(it => it.tick_length = length)
}

pub fn set_switch_cost(cost: SwitchCost) -> Bool { document.change(it => it.switch_cost = cost) }

pub fn set_cycle(cycle: Cycle) -> Bool { resize(cycle, document.saved.grid.core_count()) }

pub fn set_core_count(count: CoreCount) -> Bool { resize(document.saved.grid.cycle, count) }

fn resize(cycle: Cycle, core_count: CoreCount) -> Bool {
  before = document.saved.grid.painted_ticks()
  if not document.change(it => it.resize(cycle, core_count)) { return false }
  lost = before - document.saved.grid.painted_ticks()
  if lost > 0 {
    toasts.show("That cut off {lost.with_noun("painted tick", "painted ticks")}. You can undo it.")
  }

  true
}

pub fn add_program() {
  id = document.saved.free_id() else return
  var number = document.saved.programs.size + 1
  while document.saved.is_program_name_taken("Program {number}", id) { number += 1 }
  period = document.saved.grid.cycle
  program = Program { id, name: "Program {number}", period, budget: period.ceil_div(20) }
  if not put_program(program) { return }
  painting.choose(:brush(id))
  Window.focus("program-name-{id}")
}

pub fn rename_program(program: Program, name: Name) {
  if document.saved.is_program_name_taken(name, program.id) {
    toasts.show("There's already a program called {name}.")
  } else {
    put_program(Program { ..program, name })
  }
}

pub fn set_period(program: Program, period: PeriodLength) -> Bool {
  if program.offset < period {
    put_program(Program { ..program, period })
  } else {
    notices.warn(
      "The period of {program.name} has to be more than its offset, which is {program.offset}. Lower the offset first."
    )

    false
  }
}

pub fn set_budget(program: Program, budget: Budget) -> Bool {
  put_program(Program { ..program, budget })
}

pub fn set_offset(program: Program, offset: Offset) -> Bool {
  put_program(Program { ..program, offset })
}

fn put_program(program: Program) -> ignorable Bool {
  document.change(it => it.put_program(program))
}

pub fn top_up(program: Program) {
  match topped_up(document.saved, program) {
    some(patched) => document.change(it => it = copy patched)
    none if program.budget > program.period => toasts.show(
      "{program.name} can't get {program.budget} ticks in a period of {program.period}. Change one or the other."
    )
    none => toasts.show("No room was found for {program.name}. Free some ticks, or add a core.")
  }
}

pub fn remove_program(program: Program) {
  chains = document.saved.chains_through(program.id).map(name => "“{name}”")
  if not document.change(it => it.remove_program(program.id)) { return }
  if chains.is_empty() {
    toasts.show("Removed {program.name}. You can undo it.")
  } else {
    notices.warn(
      "{program.name} wasn't removed, since it's in {locale.list(chains)}. Remove those steps first."
    )
  }
}
