// In a page test, today is 1 March 2027.
import test_tabs { css, open_tab }

with test_tabs

test "the first visit shows the example's piles" {
  tab = open_tab("/piles")
  expect tab.texts(css(".pile-card h2"))
    == ["Back wall", "Porch", "Door side", "Shore stack", "Storm pine"]
  expect tab.is_visible("7.50 m³ stacked, of which 4.20 m³ is in dry piles")
}
