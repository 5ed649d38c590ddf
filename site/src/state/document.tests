import json
import test_tabs { open_tab }

with test_tabs

test "painting the missing ticks doesn't erase what another tab saved while this one slept" {
  tab = open_tab("/")
  var theirs = examples.fly_by_wire()
  theirs.title = "Mark II"
  tab.store(:unsent, "plan", json.encode(theirs), is_heard: false)
  tab.click("Paint the missing ticks")
  tab.reload()
  expect tab.value("Title") == "Mark II"
}
