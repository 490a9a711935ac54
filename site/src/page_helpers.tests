// Ways to work the page and to read it back, for the page tests.
import test_tabs { BrowserTab, css }
import ./grid { everywhere, name_of }

// Names the squares on which something that matches the selector is drawn.
pub fn drawn(tab: BrowserTab, selector: Str) -> Text {
  everywhere.squares()
    .map(name_of)
    .filter(name => tab.count(css("{selector}[data-square={name}]")) > 0)
    .join(" ")
}
