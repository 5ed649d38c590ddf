import test_tabs { css, open_tab }

with test_tabs

test "the page fits a phone" {
  tab = open_tab("/")
  tab.resize(360, 740)
  expect not tab.overflows_horizontally(css("html"))
}

test "nothing panics under random use" {
  set_time_limit(120s)
  open_tab("/").run_random_steps(120)
}
