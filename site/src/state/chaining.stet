// Which chain is open, and the changes that can be made to it.
import widgets/toasts
import ../rules/grid { ProgramId }
import ../rules/plan { Chain, Limit, Name, max_chains }
import ./document

var last_opened = 0

pub live opened = min(@last_opened, document.saved.chains.size - 1)

pub live can_add =
  document.saved.chains.size < max_chains and not document.saved.programs.is_empty()

pub fn open(index: Int) { @last_opened = index }

pub fn add() {
  var number = document.saved.chains.size + 1
  while document.saved.is_chain_name_taken("Chain {number}") { number += 1 }
  chain = Chain { name: "Chain {number}", limit: 2 * document.saved.grid.cycle }
  if not document.change(it => it.add_chain(chain)) { return }
  open(document.saved.chains.size - 1)
  Window.focus("chain-name")
}

pub fn rename(name: Name) {
  if document.saved.is_chain_name_taken(name, except: document.saved.chains[@opened].name) {
    toasts.show("There's already a chain called {name}.")
  } else {
    change(it => it.name = copy name)
  }
}

pub fn set_limit(limit: Limit) -> Bool { change(it => it.limit = limit) }

pub fn add_step(program: ProgramId) { change(it => it.steps.push(program)) }

pub fn move_step(from: Int, to: Int) {
  change(it => {
    moved = it.steps.remove(from)
    it.steps.insert(to, moved)
  })
}

pub fn remove_step(index: Int) {
  change(it => { _ = it.steps.remove(index) })
}

pub fn remove() {
  name = document.saved.chains[@opened].name
  if not document.change(it => it.remove_chain(@opened)) { return }
  toasts.show("Removed {name}. You can undo it.")
}

fn change(make_change: fn(edit Chain)) -> ignorable Bool {
  document.change(it => {
    var chain = copy it.chains[@opened]
    make_change(edit chain)
    it.put_chain(@opened, chain)
  })
}
