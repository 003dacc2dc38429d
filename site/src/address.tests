import test_tabs { open_tab }
import ./page_helpers { draws, text_of }

with test_tabs

test "an address that names no court opens the first one" {
  tab = open_tab(each("/", "/?court=0", "/?court=19", "/?court=temple"))
  expect text_of(tab, "h2") == "1 Rewind"
}

// The other tests of earthquakes run as native code, and the page shakes its own in JavaScript.
test "an earthquake's address draws the court that it always has" {
  (id, rows) = each(
    ("quake-7", "w1 . . . g1 / . r1 r2 . g2 / wc w2 rc . gc"),
    ("quake-9999", "w1 . gc g2 g1 / w2 . . r1 . / wc r2 rc . ."),
    ("2027-01-08", ". . r3rc / w1 w2 r2 / . w3 r1 / . wc ."),
    ("9999-12-31", ". . . . / w1 w2 . . / . r1 r2 r3 / . wcw3 . rc"),
  )
  tab = open_tab("/?court={id}")
  expect draws(tab, rows) and text_of(tab, "#par") == "7"
}
