// Helpers that read the report back from the page.
import test_tabs { BrowserTab, css }

pub fn headings(tab: BrowserTab) -> List<Text> { tab.texts(css(".sheet h2")) }

pub fn clauses(tab: BrowserTab, chapter: Int) -> List<Text> {
  tab.texts(css(".sheet section:nth-of-type({chapter}) .clause > p"))
}

pub fn table_rows(tab: BrowserTab) -> List<Text> {
  cells = tab.texts(css(".compliance tbody td"))
  List.filled_by(cells.size / 6, row => cells[row * 6..row * 6 + 6].join(" | "))
}
