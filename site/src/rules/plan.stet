// The document that the engineer edits, which is also what's saved.
import json { Json }
import unicode
import ./grid { CoreCount, Cycle, Grid, ProgramId, Span, max_programs }
import ./periods { Budget, Offset, PeriodLength }
import ./windows { SwitchCost }

pub const max_chains = 8
pub const max_steps = 8
pub const max_letters = 40

pub type Name = Text
  where not it.is_blank() and it.char_count() <= max_letters, "A name has 1 to 40 letters."

pub type Microseconds = Int where 1 <= it <= 1_000_000, "A tick lasts 1 to 1000000 µs."
pub type Limit = Int where 1 <= it <= 100_000, "A limit is 1 to 100000 ticks."
pub type Steps = List<ProgramId> where it.size <= max_steps

pub data Program {
  key id: ProgramId,
  name: Name,
  period: PeriodLength,
  budget: Budget,
  offset: Offset = 0,
} where offset < period

pub data Chain { name: Name, limit: Limit, steps: Steps = [] }

pub type Plan {
  pub title: Name,
  pub tick_length: Microseconds = 500,
  pub switch_cost: SwitchCost = 1,
  pub readonly grid: Grid,
  pub readonly programs: List<Program> = [],
  pub readonly chains: List<Chain> = [],
}
  // allow(slow-guard): There are only 12 ids, so a longer list soon fails.
  claim every later in 0..@programs.size {
    every earlier in 0..later { @programs[earlier].id != @programs[later].id }
  }
  // The checks and the export know a program by its name. `is_same_name` is stricter than this, but
  // can't be in a claim, since `name_key` isn't proved to return.
  // allow(slow-guard): The ids above differ, so there are at most 12 programs.
  claim every later in 0..@programs.size {
    every earlier in 0..later { @programs[earlier].name != @programs[later].name }
  }
  // Only the plan's programs are checked, so nothing else may be painted or be in a chain.
  // allow(slow-guard): A grid has at most 8 cores of 1000 ticks.
  claim every owners in @grid.cores {
    every owner in owners {
      if owner is some(id) { is_listed(@programs, id) }
    }
  }
  claim @chains.size <= max_chains
  // A problem knows its chain by name too.
  // allow(slow-guard): There are at most 8 chains.
  claim every later in 0..@chains.size {
    every earlier in 0..later { @chains[earlier].name != @chains[later].name }
  }
  // allow(slow-guard): There are at most 8 chains of 8 steps.
  claim every chain in @chains {
    every id in chain.steps { is_listed(@programs, id) }
  }

pub Plan is Json

pub fn is_listed(programs: [Program], id: ProgramId) -> Bool {
  programs.any(program => program.id == id)
}

// Names count as one if they differ only in case, in the spaces around them, in how many spaces are
// between their words, or in zero-width spaces.
pub fn is_same_name(one: Str, other: Str) -> Bool { as_read(one) == as_read(other) }

fn as_read(name: Str) -> Text {
  visible = name.replace("\u{200b}", "")
  words = unicode.split_where(visible, letter => letter.is_space()).filter(it => not it.is_empty())
  unicode.name_key(words.join(" "))
}

fn insist_on(programs: [Program], ids: [ProgramId]) {
  if not ids.all(id => is_listed(programs, id)) { panic("no program has this id") }
}

pub fn Plan.new(title: Name, cycle: Cycle, core_count: CoreCount) -> Plan {
  Plan { title, grid: Grid(cycle, core_count) }
}

pub fn Plan.program(self, id: ProgramId) -> Program {
  @programs.first_where(it => it.id == id) else panic("no program has this id")
}

pub fn Plan.name_of(self, id: ProgramId) -> Text { @program(id).name }

pub fn Plan.resize(edit self, cycle: Cycle, core_count: CoreCount) {
  claim identical(self, Plan { ..old self, grid: (old @grid).resized(cycle, core_count) })

  @grid = @grid.resized(cycle, core_count)
}

pub fn Plan.paint(edit self, core: Int, span: Span, owner: ProgramId?) {
  require 0 <= core < @grid.cores.size

  if owner is some(id) { insist_on(@programs, [id]) }
  @grid.paint(core, span, owner)
}

pub fn Plan.is_program_name_taken(self, name: Str, except: ProgramId) -> Bool {
  @programs.any(it => it.id != except and is_same_name(it.name, name))
}

// An id also chooses a color, so that of a removed program is used again.
pub fn Plan.free_id(self) -> ProgramId? {
  for id in 0..max_programs {
    if not is_listed(@programs, id) { return id }
  }

  none
}

// Replaces the program that has this one's id, or adds it if there's none.
// allow(slow-guard): There are at most 12 names to compare.
pub fn Plan.put_program(edit self, program: Program) {
  require not @is_program_name_taken(program.name, program.id)
  claim @grid == old @grid and @chains == old @chains
  claim every it: Program {
    @programs.has(it) == if it.id == program.id { it == program } else { (old @programs).has(it) }
  }

  match @programs.find_where(it => it.id == program.id) {
    some(index) => @programs[index] = program
    none => @programs.push(program)
  }
}

// The names of the chains that have this program as a step, in the plan's order.
pub fn Plan.chains_through(self, id: ProgramId) -> List<Name> {
  claim result.is_empty() == every chain in @chains { not chain.steps.has(id) }

  @chains.filter(chain => chain.steps.has(id)).map(chain => chain.name)
}

// Its windows go too. A step of a chain stays, since the shorter chain could pass in its place.
pub fn Plan.remove_program(edit self, id: ProgramId) {
  claim identical(self, Plan { ..old self, grid: @grid, programs: @programs })
  claim if any chain in @chains { chain.steps.has(id) } {
    identical(self, old self)
  } else {
    @grid == (old @grid).without(id) and @programs == (old @programs).filter(it => it.id != id)
  }

  if not @chains_through(id).is_empty() { return }
  @grid = @grid.without(id)
  @programs.retain(program => program.id != id)
}

// A chain has no id, so `except` is the present name of the one that's being changed.
pub fn Plan.is_chain_name_taken(self, name: Str, except: Str? = none) -> Bool {
  @chains.any(it => it.name != except and is_same_name(it.name, name))
}

// allow(slow-guard): There are at most 8 names to compare.
pub fn Plan.add_chain(edit self, chain: Chain) {
  require @chains.size < max_chains
  require not @is_chain_name_taken(chain.name)

  insist_on(@programs, chain.steps)
  @chains.push(chain)
}

// allow(slow-guard): There are at most 8 names to compare.
pub fn Plan.put_chain(edit self, index: Int, chain: Chain) {
  require not @is_chain_name_taken(chain.name, except: @chains[index].name)

  insist_on(@programs, chain.steps)
  @chains[index] = chain
}

pub fn Plan.remove_chain(edit self, index: Int) { _ = @chains.remove(index) }
