import json
import test_tabs { BrowserTab, css, open_tab, role }
import ../views/driving { enter, kept, open_file, save_elsewhere, stale_notice, start_afresh }

with test_tabs

test "painting the missing ticks doesn't erase what another tab saved while this one slept" {
  tab = open_tab("/")
  var theirs = examples.fly_by_wire()
  theirs.title = "Mark II"
  save_elsewhere(tab, json.encode(theirs), is_heard: false)
  tab.click("Paint the missing ticks")
  tab.reload()
  expect tab.value("Title") == "Mark II"
}

// Every way that the page has to change the plan, but for the form's, which have their own tests.
type Control =
  | title
  | cycle
  | tick_length
  | cores
  | switch_cost
  | add_program
  | name
  | period
  | budget
  | offset
  | remove_program
  | add_chain
  | chain_name
  | limit
  | add_step
  | move_step
  | remove_step
  | remove_chain
  | stroke
  | top_up
  | new_plan
  | open_file
  | undo
  | redo

fn use(tab: BrowserTab, control: Control) {
  match control {
    :title => enter(tab, "Title", "Mine")
    :cycle => enter(tab, "Ticks in a cycle", "50")
    :tick_length => enter(tab, "Tick, in µs", "125")
    :cores => enter(tab, "Cores", "1")
    :switch_cost => enter(tab, "Ticks to switch", "2")
    :add_program => tab.click("Add a program")
    :name => enter(tab, "Name of Health", "Mine")
    :period => enter(tab, "Period of Health", "30")
    :budget => enter(tab, "Budget of Health", "9")
    :offset => enter(tab, "Offset of Health", "7")
    :remove_program => tab.click("Remove Health")
    :add_chain => tab.click("Add a chain")
    :chain_name => enter(tab, "Chain name", "Mine")
    :limit => enter(tab, "Limit, in ticks", "500")
    :add_step => for target in ["Add a step", role(:menuitem, "Health")] { tab.click(target) }
    :move_step => for key in ["space", "right", "space"] { tab.press_in("Move Air data", key) }
    :remove_step => tab.click("Remove step 3")
    :remove_chain => tab.click("Remove this chain")
    :stroke => for key in ["space", "end", "space"] { tab.press_in(css("#easel"), key) }
    :top_up => tab.click("Paint the missing ticks")
    :new_plan => start_afresh(tab)
    :open_file => open_file(tab, "blank.json", json.encode(examples.blank()))
    :undo => tab.click("Undo")
    :redo => tab.click("Redo")
  }

  if tab.is_visible("Continue without saving") { tab.click("Continue without saving") }
}

// A tab that has something to undo, and something to redo.
fn tab_in_use() -> BrowserTab {
  tab = open_tab("/")
  for title in ["One", "Two"] { enter(tab, "Title", title) }
  tab.click("Undo")
  tab
}

test "a change is made to the plan that was shown, or else not at all" {
  set_time_limit(120s)
  control = each(Control.all)
  tab = tab_in_use()
  save_elsewhere(tab, json.encode(examples.hidden_faults()), is_heard: false)
  use(tab, control)
  expect kept(tab) == json.encode(examples.hidden_faults())
    and tab.value("Title") == "Three hidden faults"
  expect tab.is_visible(stale_notice) and tab.count(css("[data-kind]")) == 1
}

test "every control works in a tab that has missed nothing" {
  set_time_limit(120s)
  control = each(Control.all)
  tab = tab_in_use()
  before = kept(tab)
  use(tab, control)
  expect kept(tab) != before and not tab.is_visible(stale_notice)
}

test "a change that was refused can be made again" {
  tab = open_tab("/")
  save_elsewhere(tab, json.encode(examples.hidden_faults()), is_heard: false)
  for _ in 0..2 { use(tab, :budget) }
  expect kept(tab) is some(text) and json.decode<Plan>(text).title == "Three hidden faults"
  expect tab.value("Budget of Health") == "9"
}

test "a save that failed, or text that can't be read, isn't taken for another tab's change" {
  tab = open_tab("/")
  save_elsewhere(tab, "damaged")
  tab.reload()
  use(tab, :title)
  tab.set_storage_full(true)
  for control in [Control.cores, :budget, :undo] { use(tab, control) }
  expect ["Title", "Cores", "Budget of Health"].map(field => tab.value(field))
    == ["Mine", "1", "10"]
  expect not tab.is_visible(stale_notice)
}

test "straight after any change, the keys undo it and redo it, wherever it left the focus" {
  set_time_limit(120s)
  control = each(Control.all.filter(it => it is not :undo))
  tab = tab_in_use()
  before = kept(tab)
  use(tab, control)
  after = kept(tab)
  tab.press("ctrl+z")
  expect kept(tab) == before
  tab.press("ctrl+shift+z")
  expect kept(tab) == after
}

test "the keys leave the plan alone while a field has text that isn't in it" {
  tab = tab_in_use()
  before = kept(tab)
  tab.type("Budget of Health", "9")
  tab.press("ctrl+z")
  expect kept(tab) == before
  enter(tab, "Budget of Health", "1500")
  tab.type("Budget of Health", "8")
  tab.press("ctrl+z")
  expect kept(tab) == before
}
