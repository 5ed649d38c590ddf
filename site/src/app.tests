import json
import test_tabs { css, open_tab }
import ./rules/examples
import ./views/driving { delays, drag, enter, open_file, problems, save_elsewhere }

with test_tabs

test "README.md's first run works as it's shown" {
  tab = open_tab("/")
  expect problems(tab) == [
    "Displays is 2 ticks short in the period from tick 30.",
    "Altitude to screen can take 84 ticks, which is 4 over its limit.",
  ]
  tab.click(css(".toolbox button", text: "Displays"))
  drag(tab, 2, 53, 54)
  expect tab.has_text(css("#readout"), "Core 2, tick 54")
  expect tab.texts(css("#verdict")) == ["All checks pass"] and delays(tab)[1] == "64 / 80"
  tab.click("Export as CSV")
  file = tab.downloads()[0]
  lines = file.text().lines()
  expect file.body.starts_with("\u{feff}")  // text() leaves this mark out.
  expect file.name == "Fly-by-wire computer windows.csv" and lines.size == 1 + 15
  expect lines[0]
    == "core,program,start,length,switching,working,wraps,start_ms,length_ms,cycle,tick_us,check,plan_check,period,offset"
  expect lines[14] == "2,Displays,46,9,1,8,no,23,4.5,60,500,Passes,Passes,30,0"
}

test "the page fits a phone" {
  tab = open_tab("/")
  tab.resize(360, 740)
  expect not tab.overflows_horizontally(css("html"))
}

test "a step with a long name fits a phone" {
  tab = open_tab("/")
  enter(tab, "Name of Servos", "Flight control surface actuator monitors")
  tab.resize(360, 740)
  expect not tab.overflows_horizontally(css("html"))
}

test "the widest names spill out of no panel, wherever they're shown" {
  set_time_limit(120s)
  width = each(360, 1000)
  var text = json.encode(examples.hidden_faults())
  for number, name in [
    "Air data",
    "Navigation",
    "Health",
    "Altitude to screen",
    "Three hidden faults",
  ] {
    text = text.replace(name, "{"W".repeat(39)}{number}")
  }

  tab = open_tab("/")
  save_elsewhere(tab, text)
  tab.resize(width, 740)
  tab.click("Show this chain")
  for part in ["html", ".panel", "[role=tablist]"] {
    expect not tab.overflows_horizontally(css(part))
  }
}

test "the longest notice fits a phone, and can be dismissed" {
  name = "W".repeat(40)
  var text = json.encode(examples.fly_by_wire())
  for program in examples.fly_by_wire().programs { text = text.replace(program.name, name) }
  tab = open_tab("/")
  tab.resize(360, 740)
  open_file(tab, "twins.json", text)
  notice = css(".toast[data-kind=warning]")
  expect not tab.overflows_horizontally(notice) and tab.bounding_box(notice).height < 370.0
  tab.click(css(".toast[data-kind=warning] button"))
  expect not tab.is_visible(notice)
}

test "nothing panics under random use" {
  set_time_limit(120s)
  open_tab("/").run_random_steps(120)
}

test "the page says so if the saved plan can't be read" {
  tab = open_tab("/")
  expect not tab.is_visible(css(".alert.warning"))
  save_elsewhere(tab, "damaged")
  tab.reload()
  expect tab.has_text(css(".alert.warning"), "couldn't be read")
}

test "a plan that was kept with two programs of one name isn't lost" {
  tab = open_tab("/")
  save_elsewhere(tab, json.encode(examples.hidden_faults()).replace(`"Health"`, `"Servos"`))
  tab.reload()
  expect tab.value("Title") == "Three hidden faults" and not tab.is_visible(css(".alert.warning"))
  expect tab.is_visible("Servos (2) is on two cores at once, at ticks 58–59.")
}

test "on a wide screen, the lanes' headings show a name of 20 letters whole" {
  set_time_limit(120s)
  tab = open_tab("/")
  tab.resize(1400, 900)
  for (program, name) in [
    ("Air data", "Flight management 02"),
    ("Control law", "Memory Command Modem"),
    ("Servos", "WEATHER RADAR BACKUP"),
  ] {
    enter(tab, "Name of {program}", name)
  }

  for lane in [".periods", ".hop"] {
    expect not tab.overflows_horizontally(css("{lane} .heading > span"))
  }

  enter(tab, "Name of Health", "W".repeat(40))
  expect tab.overflows_horizontally(css(".periods .heading > span"))
}

test "the top bar keeps to one row wherever it stays on the screen" {
  tab = open_tab("/")
  tab.resize(992, 740)
  expect tab.bounding_box(css(".top-bar")).height < 60.0
}
