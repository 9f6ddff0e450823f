// Reading what a page shows.
import test_tabs { BrowserTab, css }
import server/scenarios { becomes_true }

// Whether these elements come to have just these texts.
pub fn shows(tab: BrowserTab, selector: Str, texts: [Str]) -> Bool {
  becomes_true(5s, () => tab.texts(css(selector)) == texts.map(text => Text(text)))
}

// The list of boasts at the finish. Each row is its cells, with commas between them.
pub fn rows_in(tab: BrowserTab) -> List<Text> {
  cells = tab.texts(css(".boast-list tbody td"))
  if cells.is_empty() { return [] }
  cells.chunks(cells.size / tab.count(css(".boast-list tbody tr"))).map(row => row.join(", "))
}

pub fn best_in(tab: BrowserTab) -> Text? { copy tab.texts(css(".best-bluffer")).first() }
