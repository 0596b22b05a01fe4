// The page as a whole.
import test_tabs { css }

with test_tabs

test "both screens fit a phone" {
  set_time_limit(120s)
  tab = test_tabs.open_tab("/")
  tab.resize(360, 740)
  tab.click("Measure it")
  expect not tab.overflows_horizontally(css("html"))
  tab.click("Register")
  expect not tab.overflows_horizontally(css("html"))
}

test "random use doesn't break the page" {
  set_time_limit(5m)
  test_tabs.open_tab("/").run_random_steps(200)
}
