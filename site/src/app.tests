import test_tabs { css, open_tab }
import ./page_helpers { draws }

with test_tabs

test "every drum is drawn in its place, with the bases and the water" {
  tab = open_tab("/?court=15")
  expect draws(tab, ". w1 w2 . . . / . . w3 r2r1 . g2 / . . wc r3 . g3 / . . . rc g1 gc")
  expect tab.count(css(".base")) == 3 and tab.count(css(".water")) == 6
}
