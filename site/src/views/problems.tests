import json
import test_tabs { open_tab }
import ../rules/grid { Span }
import ../rules/plan { Plan, Program }
import ./driving { drag, enter, idle, problems, save_elsewhere }

with test_tabs

test "painting the two missing ticks mends both of the first example's problems" {
  tab = open_tab("/")
  expect problems(tab) == [
    "Displays is 2 ticks short in the period from tick 30.",
    "Altitude to screen can take 84 ticks, which is 4 over its limit.",
  ]
  tab.click("Paint Displays")
  drag(tab, 2, 53, 54)
  expect problems(tab) == [] and tab.screen().contains("Every program gets its budget")
}

test "a clash fails a program that has its budget, and the chain that relies on it" {
  tab = open_tab("/")
  tab.click("Paint Servos")
  drag(tab, 2, 33, 33)
  drag(tab, 2, 54, 56)
  expect problems(tab)[0] == "Servos is on two cores at once, at tick 33, ticks 54–56."
  expect problems(tab)[2]
    == "Gust to elevator is within its limit, but relies on Servos, which fails."
}

test "a short period is found in a later cycle" {
  tab = open_tab("/")
  enter(tab, "Period of Displays", "45")
  expect problems(tab)[0] == "Displays is 2 ticks short in the period from tick 30 of cycle 2."
}

test "a program that never gets its budget blocks its chain" {
  tab = open_tab("/")
  enter(tab, "Budget of Displays", "9")
  expect problems(tab) == [
    "Displays is 3 ticks short in the period from tick 30. In all, 2 of its 2 periods are short.",
    "Altitude to screen never reaches its output, since Displays never gets its budget.",
  ]
}

test "a chain that can't be checked doesn't pass" {
  tab = open_tab("/")
  enter(tab, "Period of Navigation", "61")
  enter(tab, "Period of Displays", "67")
  expect problems(tab) == [
    "Altitude to screen takes too long to repeat to be checked. Try periods that divide the cycle.",
  ]
}

test "the page paints the missing ticks, or says that there's no room" {
  tab = open_tab("/")
  tab.click("Paint the missing ticks")
  expect problems(tab) == [] and idle(tab) == ["6 idle", "5 idle"]
  enter(tab, "Budget of Health", "30")
  tab.click("Paint the missing ticks")
  expect tab.is_visible("No room was found for Health. Free some ticks, or add a core.")
  expect idle(tab) == ["6 idle", "5 idle"]
}

test "a chain's problem leads to that chain" {
  tab = open_tab("/")
  tab.click("Show this chain")
  expect tab.value("Chain name") == "Altitude to screen"
}

test "a budget that's longer than its period isn't blamed on a lack of room" {
  tab = open_tab("/")
  enter(tab, "Budget of Displays", "31")
  tab.click("Paint the missing ticks")
  expect tab.is_visible("Displays can't get 31 ticks in a period of 30. Change one or the other.")
}

test "the page says to free some ticks just when that would help" {
  set_time_limit(120s)
  (period, excess) = (each(7, 60, 150), each(-1, 0, 1))
  var full = Plan("Full", 60, 1)
  full.put_program(Program { id: 0, name: "Hog", period: 60, budget: 1 })
  full.put_program(Program { id: 1, name: "Radio", period, budget: period + excess })
  full.paint(0, Span { start: 0, length: 60 }, 0)
  tab = open_tab("/")
  save_elsewhere(tab, json.encode(full))
  tab.click("Paint the missing ticks")
  was_advised = tab.screen().contains("Free some ticks")
  for target in ["Remove Hog", "Paint the missing ticks"] { tab.click(target) }
  expect was_advised == problems(tab).is_empty()
}
