import test_tabs { css, open_tab, role }

with test_tabs

test "no tip is out of the keyboard's reach" {
  tab = open_tab("/")
  for panel in Panel.all {
    tab.click(role(:tab, panel.label))
    expect tab.count(css("button[data-tip]")) > 0
    expect tab.texts(css("[data-tip]:not(button)")) == []
  }
}
