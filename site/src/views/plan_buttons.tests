import json
import test_tabs { BrowserTab, css, open_tab }
import ../rules/plan { Plan }
import ./driving {
  delays, drag, enter, idle, kept, notices, open_file, periods, problems, save_elsewhere,
  stale_notice, start_afresh,
}

with test_tabs

fn is_asking(tab: BrowserTab) -> Bool { tab.is_visible(css("dialog")) }

fn paint_a_tick(tab: BrowserTab) {
  for key in ["end", "space", "space"] { tab.press_in(css("#easel"), key) }
}

test "a plan can be built from nothing" {
  tab = open_tab("/")
  start_afresh(tab)
  expect tab.is_visible("Nothing to check yet") and tab.is_visible("Nothing is painted yet.")
  expect tab.is_disabled("Export as CSV") and tab.is_disabled("Add a chain")
  tab.click("Add a program")
  drag(tab, 1, 0, 2)
  expect problems(tab) == ["Program 1 is 1 tick short in the period from tick 0."]
  drag(tab, 1, 59, 59)
  expect tab.is_visible("All checks pass")
}

test "the second example has one fault of each kind" {
  tab = open_tab("/")
  tab.click("New")
  tab.click("Example: hidden faults")

  // A change at tick 1 is written at 25, 81 and 99.
  expect problems(tab) == [
    "Navigation is 1 tick short in the period from tick 30.",
    "Health is on two cores at once, at ticks 58–59.",
    "Altitude to screen can take 98 ticks, which is 18 over its limit.",
  ]
  tab.click("Undo")
  expect tab.value("Title") == "Fly-by-wire computer"
}

const renamings = "Names have to differ, so the program “Servos” is now “Servos (2)” and the chain “loop” is now “loop (2)”."

fn with_namesakes() -> Text {
  json.encode(examples.fly_by_wire())
    .replace("Health", "Servos")
    .replace("Gust to elevator", "Loop")
    .replace("Altitude to screen", "loop")
}

test "an older plan's namesakes get numbers, whether it's in a file or in the browser" {
  is_file = each(true, false)
  tab = open_tab("/")
  if is_file {
    open_file(tab, "twins.json", with_namesakes())
  } else {
    save_elsewhere(tab, with_namesakes())
    tab.reload()
  }

  expect notices(tab).has(renamings) == is_file and periods(tab, 5) == "Servos (2) 11 / 10"
  expect tab.texts(css(".tab-label .clipped")) == ["Loop", "loop (2)"]
  expect delays(tab) == ["36 / 40", "84 / 80"]
  enter(tab, "Limit, in ticks", "41")
  expect delays(tab) == ["36 / 41", "84 / 80"]
}

test "what was renamed is told when the file is opened, even if that changes nothing" {
  tab = open_tab("/")
  enter(tab, "Title", "Cabinet")
  open_file(tab, "twins.json", with_namesakes())
  expect notices(tab) == []
  tab.click("Continue without saving")
  open_file(tab, "twins.json", with_namesakes())
  expect notices(tab).count(text => text == renamings) == 2 and not is_asking(tab)
}

test "a saved plan opens in another browser, and a damaged one changes nothing" {
  tab = open_tab("/")
  enter(tab, "Cores", "3")
  tab.click("Save")
  text = tab.downloads()[0].text()
  other = open_tab("/", browser: "laptop")
  open_file(other, "damaged.json", text.replace(`"id":5`, `"id":9`))
  expect other.is_visible("damaged.json isn't a plan that this page can read.")
  expect idle(other) == ["6 idle", "7 idle"]
  open_file(other, "plan.json", text)
  expect idle(other) == ["6 idle", "7 idle", "60 idle"]
}

test "New asks before it replaces a plan that's in no file, and can save it first" {
  tab = open_tab("/")
  for target in ["New", "Example: hidden faults"] { tab.click(target) }
  expect not is_asking(tab)
  enter(tab, "Title", "Cabinet")
  cabinet = kept(tab)
  start_afresh(tab)
  expect is_asking(tab)
  tab.click("Cancel")
  expect not is_asking(tab) and kept(tab) == cabinet and tab.downloads() == []
  start_afresh(tab)
  tab.click("Save and continue")
  expect tab.downloads().map(file => (file.name, some(file.text()))) == [("Cabinet.json", cabinet)]
  expect not is_asking(tab) and tab.is_visible("Nothing to check yet")
  tab.click("Undo")
  expect tab.value("Title") == "Cabinet" and kept(tab) == cabinet
}

test "nothing is asked about any of the three plans that New offers" {
  tab = open_tab("/")
  for choice in ["Example: hidden faults", "Empty computer", "Example: fly-by-wire"] {
    for target in ["New", choice] { tab.click(target) }
    expect not is_asking(tab)
  }
}

test "Open asks only once the plan differs from its file, and not for a file that's refused" {
  tab = open_tab("/")
  enter(tab, "Title", "Cabinet")
  tab.click("Save")
  cabinet = tab.downloads()[0].text()
  start_afresh(tab)
  expect not is_asking(tab) and tab.is_visible("Nothing to check yet")
  open_file(tab, "Cabinet.json", cabinet)
  expect not is_asking(tab) and tab.value("Title") == "Cabinet"
  paint_a_tick(tab)
  open_file(tab, "hello.json", "hello")
  expect not is_asking(tab) and tab.is_visible("hello.json isn't a plan that this page can read.")
  open_file(tab, "Cabinet.json", cabinet)
  expect is_asking(tab) and idle(tab) == ["5 idle", "7 idle"]
  tab.click("Continue without saving")
  expect idle(tab) == ["6 idle", "7 idle"] and tab.downloads().size == 1
}

// What may have been done in a tab before its plan is replaced.
type Deed =
  | edit_it
  | undo
  | save
  | export
  | reload
  | open_other
  | open_same
  | open_damaged
  | cancel_open
  | save_and_start_afresh
  | save_in_other_tab

fn plan_called(title: Str) -> Text { json.encode(Plan(title, 10, 1)) }

fn carry_out(tab: BrowserTab, deed: Deed) {
  match deed {
    :edit_it => enter(tab, "Title", "{tab.value("Title")}+")
    :undo => tab.click("Undo")
    :save => tab.click("Save")
    :export => tab.click("Export as CSV")
    :reload => tab.reload()
    :open_other => open_file(tab, "other.json", plan_called("Other"))
    :open_same => open_file(tab, "same.json", kept(tab) else panic("none is kept"))
    :open_damaged => open_file(tab, "damaged.json", "hello")
    :cancel_open => {
      open_file(tab, "other.json", plan_called("Other"))
      tab.press("escape")
    }
    :save_and_start_afresh => {
      start_afresh(tab)
      tab.click("Save and continue")
    }
    :save_in_other_tab => open_tab("/").click("Save")
  }
}

// After these, the plan is one that New offers, or the last that this tab saved or opened.
const safe_pasts: List<List<Deed>> = [
  [:edit_it, :undo],
  [:edit_it, :save, :edit_it, :undo],
  [:edit_it, :save, :open_damaged],
  [:edit_it, :save, :edit_it, :cancel_open, :undo],
  [:edit_it, :open_same],
  [:edit_it, :save_and_start_afresh, :undo],
  [:edit_it, :save, :undo],
  [:open_other],
]

const unsaved_pasts: List<List<Deed>> = [
  [:edit_it, :export],
  [:edit_it, :cancel_open],
  [:edit_it, :save, :edit_it],
  [:edit_it, :save, :reload],
  [:edit_it, :save, :edit_it, :save, :undo],
  [:edit_it, :save, :open_other, :undo],
  [:edit_it, :save_in_other_tab],
  [:open_other, :edit_it],
  [:open_other, :reload],
]

test "whatever came before, New and Open ask just when the plan could be lost" {
  set_time_limit(120s)
  past = each(safe_pasts + unsaved_pasts)
  tab = open_tab("/")
  for deed in past { carry_out(tab, deed) }
  (title, download_count) = (tab.value("Title"), tab.downloads().size)
  for is_file in [false, true] {
    if is_file { open_file(tab, "next.json", plan_called("Next")) } else { start_afresh(tab) }
    expect is_asking(tab) == unsaved_pasts.has(past)
    expect (tab.value("Title") == title) == is_asking(tab)
    if is_asking(tab) { tab.press("escape") } else { tab.click("Undo") }
    expect tab.value("Title") == title and tab.downloads().size == download_count
  }
}

test "no answer replaces what another tab saved while the question was open" {
  set_time_limit(120s)
  (answer, is_heard) = (each("Save and continue", "Continue without saving"), each(true, false))
  tab = open_tab("/")
  enter(tab, "Title", "Cabinet")
  start_afresh(tab)
  save_elsewhere(tab, plan_called("Theirs"), is_heard: is_heard)
  tab.click(answer)
  expect kept(tab) == plan_called("Theirs") and tab.value("Title") == "Theirs"
  expect not is_asking(tab) and tab.downloads() == []
  expect notices(tab) == [stale_notice]
}

test "an offset is kept by a reload and in a file, which is refused if it's out of range" {
  tab = open_tab("/")
  enter(tab, "Offset of Servos", "13")
  tab.reload()
  expect tab.value("Offset of Servos") == "13"
  tab.click("Save")
  text = tab.downloads()[0].text()
  other = open_tab("/", browser: "laptop")
  open_file(other, "late.json", text.replace(`"offset":13`, `"offset":20`))
  expect notices(other) == ["late.json isn't a plan that this page can read."]
  expect other.value("Offset of Servos") == "0"
  open_file(other, "plan.json", text)
  expect other.value("Offset of Servos") == "13"
}

test "a plan from before there were offsets opens with 0, and has the answers that it had" {
  is_file = each(true, false)
  older = json.encode(examples.fly_by_wire()).replace(`,"offset":0`, "")
  expect not older.contains("offset")
  tab = open_tab("/")
  start_afresh(tab)
  if is_file { open_file(tab, "older.json", older) } else { save_elsewhere(tab, older) }
  tab.reload()
  expect examples.fly_by_wire().programs.all(it => tab.value("Offset of {it.name}") == "0")
  expect problems(tab).size == 2 and delays(tab) == ["36 / 40", "84 / 80"]
  expect not tab.is_visible(css(".alert.warning"))
}

fn cabinet_file() -> Text {
  json.encode(examples.fly_by_wire()).replace("Fly-by-wire computer", "Cabinet")
}

test "a file of 2,000,000 bytes opens, and one with a byte more changes nothing" {
  set_time_limit(120s)
  padded = cabinet_file() + " ".repeat(2_000_000 - cabinet_file().size)
  tab = open_tab("/")
  open_file(tab, "big.json", "{padded} ")
  expect notices(tab) == ["big.json isn't a plan that this page can read."]
  expect kept(tab) is none and tab.is_disabled("Undo")
  open_file(tab, "Cabinet.json", padded)
  expect tab.value("Title") == "Cabinet"
}

test "a field that's missing from a file, or misspelled, gets its default with no warning" {
  text =
    cabinet_file().replace(`"tick_length":500,`, "").replace(`"switch_cost":1`, `"switchcost":4`)
  expect not text.contains("tick_length") and not text.contains("switch_cost")
  tab = open_tab("/")
  open_file(tab, "Cabinet.json", text)
  expect tab.value("Tick, in µs") == "500" and tab.value("Ticks to switch") == "1"
  expect notices(tab) == ["Opened Cabinet. Undo brings back what you had."]
}
