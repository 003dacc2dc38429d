import test_tabs { css, open_tab }

with test_tabs

test "no run of clicks, keys and reloads breaks the page" {
  set_time_limit(180s)
  tab = open_tab("/?court=9")
  tab.run_random_steps(80)
  expect tab.count(css(".drums .drum")) >= 3
}
