import json
import test_tabs { BrowserTab, css, open_tab, role }
import ../rules/examples
import ./driving { enter, problems, save_elsewhere, tried }

with test_tabs

fn figures(tab: BrowserTab) -> List<Text> { tab.texts(css(".figures > div")) }

test "each chain shows its longest delay, the start that produces it, and its margin" {
  tab = open_tab("/")
  expect figures(tab) == [
    "Longest delay 36 ticks 18 ms",
    "When the sensor changes in tick 1 0.5 ms",
    "To spare 4 ticks 2 ms",
  ]
  tab.click(role(:tab, "Altitude to screen"))
  enter(tab, "Tick, in µs", "125")
  enter(tab, "Limit, in ticks", "83")
  expect figures(tab) == [
    "Longest delay 84 ticks 10.5 ms",
    "When the sensor changes in tick 1 0.125 ms",
    "Over the limit by 1 tick 0.125 ms",
  ]
  expect tab.texts(css(".tab-label .badge")) == ["36 / 40", "84 / 83"]
}

test "a new chain fails until it has steps, and may visit a program twice" {
  tab = open_tab("/")
  tab.click("Add a chain")
  enter(tab, "Chain name", "Echo")
  expect problems(tab).has("Echo has no programs in it yet.") and figures(tab) == []
  for name in ["Servos", "Air data", "Servos"] {
    tab.click("Add a step")
    tab.click(role(:menuitem, name))
  }

  // A change at 14 is written at 37, 45 and 57.
  expect figures(tab)[..2]
    == ["Longest delay 43 ticks 21.5 ms", "When the sensor changes in tick 14 7 ms"]
  tab.click("Remove step 1")
  expect tab.texts(css(".step")) == ["Air data", "Servos"]
}

test "a chain can't take another's name, though it may take a program's" {
  tab = open_tab("/")
  enter(tab, "Chain name", "altitude to SCREEN")
  expect tab.is_visible("There's already a chain called altitude to SCREEN.")
  expect tab.value("Chain name") == "Gust to elevator" and tab.is_disabled("Undo")
  for name in ["Servos", "Chain 3", "chain 3"] {
    enter(tab, "Chain name", name)
    expect tab.texts(css(".tab-label .clipped")) == [name, "Altitude to screen"]
  }

  tab.click("Add a chain")
  expect tab.value("Chain name") == "Chain 4"
}

test "putting the steps in another order changes the delay" {
  tab = open_tab("/")
  tab.focus(css(".steps > li:first-child > button"))
  for key in ["space", "right", "space"] { tab.press(key) }
  expect tab.texts(css(".step")) == ["Control law", "Air data", "Servos"]

  // A change at 6 is written at 33, 45 and 57.
  expect figures(tab)[0] == "Longest delay 51 ticks 25.5 ms"
}

test "a limit that's left half entered goes to its own chain, and not to the next one opened" {
  tab = open_tab("/")
  tab.type("Limit, in ticks", "30")
  tab.click(role(:tab, "Altitude to screen"))
  expect tab.value("Limit, in ticks") == "80"
  expect problems(tab).has("Gust to elevator can take 36 ticks, which is 6 over its limit.")
}

test "the last chain can be removed, and brought back" {
  tab = open_tab("/")
  tab.click(role(:tab, "Altitude to screen"))
  for _ in 0..2 { tab.press_in("Remove this chain", "enter") }
  expect tab.has_text(css("#chains"), "Add one to find its longest delay.")
  tab.click("Undo")
  expect tab.value("Chain name") == "Gust to elevator"
}

test "a delay that equals its limit isn't over it" {
  tab = open_tab("/")
  enter(tab, "Limit, in ticks", "36")
  expect figures(tab)[2] == "To spare 0 ticks 0 ms"
}

test "a limit that's half entered doesn't go to the next chain when another tab removes its own" {
  (tab, other) = (open_tab("/"), open_tab("/"))
  tab.type("Limit, in ticks", "500")
  other.click("Remove this chain")
  tab.press("enter")
  expect problems(tab).has("Altitude to screen can take 84 ticks, which is 4 over its limit.")
}

// The ways in which a chain can come to be where another was.
type Swap = by_tab | by_problem | removed | removal_undone | new_plan | new_plan_undone

test "however another chain comes up, it's drawn from its own worst start" {
  set_time_limit(120s)
  swap = each(Swap.all)
  tab = open_tab("/")
  new_plan = ["New", "Example: hidden faults"]
  (first, then): (List<Str>, List<Str>) = match swap {
    :by_tab => ([], ["Altitude to screen"])
    :by_problem => ([], ["Show this chain"])
    :removed => ([], ["Remove this chain"])
    :removal_undone => (["Remove this chain"], ["Undo"])
    :new_plan => ([], new_plan)
    :new_plan_undone => (new_plan, ["Undo"])
  }

  for target in first { tab.click(target) }
  tab.type("Try a start", "41")
  for target in then { tab.click(target) }
  expect tab.value("Try a start") == "1" and tab.is_disabled("Back to the worst")
}

test "whatever another tab puts in a chain's place, it doesn't get what was half entered here" {
  set_time_limit(120s)
  (field, keeps_count) = (each("Chain name", "Limit, in ticks"), each(false, true))
  var theirs = examples.fly_by_wire()
  theirs.remove_chain(0)
  if keeps_count { theirs.add_chain(examples.fly_by_wire().chains[0]) }
  tab = open_tab("/")
  tab.type(field, "500")
  save_elsewhere(tab, json.encode(theirs))
  tab.press("enter")
  expect tab.value("Chain name") == "Altitude to screen" and tab.value("Limit, in ticks") == "80"
}

test "a chain can have eight steps, and a plan eight chains" {
  set_time_limit(120s)
  tab = open_tab("/")
  for _ in 0..5 {
    for target in ["Add a step", role(:menuitem, "Health")] { tab.click(target) }
  }

  expect tab.is_disabled("Add a step")
  expect tried(tab) == "A change in tick 41 reaches the output after 378 ticks."
  for number in 3..=8 {
    tab.click("Add a chain")
    expect tab.value("Chain name") == "Chain {number}" and tab.value("Limit, in ticks") == "120"
  }

  expect tab.is_disabled("Add a chain") and problems(tab).size == 9
}
