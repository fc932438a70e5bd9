// Ways for the page tests to read the page.
import test_tabs { BrowserTab, css }

pub fn labels_on(tab: BrowserTab, screen: Str) -> List<Text> {
  tab.texts(css("#screen-{screen} text:not(.photo)"))
}
