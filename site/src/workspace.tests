import test_tabs { css, open_tab }

with test_tabs

test "a phone shows the editor or the report, and each fits" {
  set_time_limit(120s)
  tab = open_tab("/")
  tab.resize(390, 800)
  expect not tab.overflows_horizontally(css(".panel")) and not tab.is_visible(css(".sheet"))
  tab.click("Preview")
  expect tab.is_visible(css(".sheet")) and not tab.overflows_horizontally(css(".preview"))
  tab.click(css("#clause-19"))
  expect tab.is_focused("Analysis, paragraph 1") and not tab.overflows_horizontally(css("html"))
}
