// Using a screen in a scene.
import test_tabs { BrowserTab, css }

// The cells of a table's column. The first is number 1.
pub fn column(tab: BrowserTab, number: Int) -> List<Text> {
  tab.texts(css("tbody td:nth-child({number})"))
}

pub fn choose_file(tab: BrowserTab, bytes: [u8], name: Str = "week.csv") {
  tab.add_file(name, "text/csv", bytes)
  tab.type(css("input[type=file]"), name)
}
