// A report becomes final only when the planner asks for that.
import test_tabs { BrowserTab, css, open_tab }

with test_tabs

fn stamp(tab: BrowserTab) -> Text { tab.texts(css(".stamp"))[0] }

fn garage(tab: BrowserTab) -> Text { tab.texts(css(".key li"))[1] }

test "Reopen and Mark final each apply a half-made entry, and then do as they say" {
  tab = open_tab("/")
  tab.click("Mark final")
  tab.type("Garage height", "14")
  tab.click("Reopen")
  expect stamp(tab) == "Draft" and garage(tab).ends_with("14 ft high")
  tab.reload()
  expect stamp(tab) == "Draft" and garage(tab).ends_with("14 ft high")
  tab.type("Garage height", "13")
  tab.click("Mark final")
  expect stamp(tab) == "Final" and garage(tab).ends_with("13 ft high")
}
