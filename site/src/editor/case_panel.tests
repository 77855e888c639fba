import test_tabs { css, open_tab, role }

with test_tabs

test "the title block follows its fields" {
  tab = open_tab("/")
  tab.click(role(:tab, "Case"))
  for field in ["Address", "Project", "Applicant", "Case number", "Prepared by"] {
    tab.type(field, "My {field}")
  }

  tab.type("Hearing", "2027-05-04")
  tab.focus("Address")
  expect tab.texts(css(".sheet hgroup > *")) == ["My Address", "My Project"]
  expect tab.texts(css(".sheet dd"))
    == ["My Case number", "My Applicant", "May 4, 2027", "A", "R-1 Village", "My Prepared by"]
}
