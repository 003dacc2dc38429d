import test_tabs { css, open_tab }
import ./page_helpers { draws, play_moves }

with test_tabs

test "every drum is drawn in its place, with the bases and the water" {
  tab = open_tab("/?court=15")
  expect draws(tab, ". w1 w2 . . . / . . w3 r2r1 . g2 / . . wc r3 . g3 / . . . rc g1 gc")
  expect tab.count(css(".base")) == 3 and tab.count(css(".water")) == 6
}

test "each base is drawn on its own tile, in its own stone" {
  tab = open_tab("/?court=15")
  for (stone, place) in [("white", "91.4 25.6"), ("red", "274.1 76.8"), ("green", "456.8 128.0")] {
    transform = tab.attribute(css("g:has(> .base.stone-{stone})"), "transform") else ""
    expect transform.ends_with(" {place})")
  }
}

test "a stack is painted from the bottom up, and a higher number is a thinner drum" {
  tab = open_tab("/?court=2")
  expect tab.texts(css(".drums .numeral")) == ["III", "II", "I"]
  tab.visit("/?court=12")
  radii = ["first", "second", "third", "fourth"].filter_map(cut => {
    tab.attribute(css(".drums .stone-red.cut-{cut} .top"), "rx")?.to_float()
  })

  expect radii.size == 4 and every i in 1..4 { radii[i] < radii[i - 1] - 4.0 }
}

test "a drum is sheer only while it would hide another" {
  tab = open_tab("/?court=18")
  play_moves(tab, "d4<d1")
  expect tab.count(css(".drums .drum")) == 12 and tab.count(css(".sheer")) == 0
  play_moves(tab, "d4>d1 c3<c4 c3>c2 d4<d1")
  expect tab.count(css(".sheer")) == 1 and tab.count(css(".sheer.stone-green.cut-second")) == 1
}
