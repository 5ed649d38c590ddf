import test_tabs { css, open_tab }

with test_tabs

test "the page fits a phone" {
  tab = open_tab("/")
  tab.resize(360, 740)
  expect not tab.overflows_horizontally(css("html"))
}

test "nothing panics under random use" {
  set_time_limit(120s)
  open_tab("/").run_random_steps(120)
}

test "the page says so if the saved plan can't be read" {
  tab = open_tab("/")
  expect not tab.is_visible(css(".alert.warning"))
  tab.store(:unsent, "plan", "damaged")
  tab.reload()
  expect tab.has_text(css(".alert.warning"), "couldn't be read")
}
