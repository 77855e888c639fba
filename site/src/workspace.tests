import test_tabs { BrowserTab, css, open_tab, wait }

with test_tabs

test "a phone shows the editor or the report, and each fits" {
  set_time_limit(120s)
  tab = open_tab("/")
  tab.resize(390, 800)
  expect not tab.overflows_horizontally(css(".panel")) and not tab.is_visible(css(".sheet"))
  tab.click("Preview")
  expect tab.is_visible(css(".sheet")) and not tab.overflows_horizontally(css(".preview"))
  tab.click(css("#clause-49"))
  expect tab.is_focused("Analysis, paragraph 1") and not tab.overflows_horizontally(css("html"))
}

test "paper has the whole drawing, however far it's zoomed in on the screen" {
  set_time_limit(120s)
  tab = open_tab("/")
  tab.resize(1440, 900)
  on_paper = printed_plan(tab)
  whole = tab.bounding_box(css(".plan")).width
  tab.click("Zoom in")
  tab.press_in("Lot drawing", "down")
  wait(1s)
  expect tab.bounding_box(css(".plan")).width > whole
  expect printed_plan(tab) == on_paper
}

// Returns where the plan is in its frame, and its width.
fn printed_plan(tab: BrowserTab) -> List<F64> {
  tab.set_printing(true)
  (plan, frame) = (tab.bounding_box(css(".plan")), tab.bounding_box(css(".drawing")))
  tab.set_printing(false)
  [plan.x - frame.x, plan.y - frame.y, plan.width].map(it => it.round())
}

test "a phone has room for a structure's name, and for every limit" {
  set_time_limit(120s)
  tab = open_tab("/")
  tab.resize(390, 800)
  expect tab.bounding_box("Name of structure 2").width > 150.0
  tab.click("Code")
  expect not tab.overflows_horizontally(css(".panel"))
}
