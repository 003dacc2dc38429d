import test_tabs { css, open_tab, role }
import ./helpers { ann_and_bo }
import ./page_helpers { announces, click_tiles, moves_made, open_page, text_of }

with test_tabs

const bad_link = "That link doesn't name a court."

test "a bad link opens the court that was played last, and says so until a move" {
  id = ann_and_bo()
  query = each(
    "court={id[..id.size - 1]}",
    "court={id.replace("made-0", "made-1")}",
    "cuurt={id}",
    "court=quake-10000",
    "court=2027-1-8",
    "court=",
    "cou",
    "court={id.replace("made-0", "made-%")}",
  )
  tab = open_tab("/?court=3")
  tab.click("Mute")
  tab.visit("/?{query}")
  expect text_of(tab, "h2") == "3 Around the Corner" and announces(tab, bad_link)
  tab.click("Courts")
  expect tab.count(css(".court")) == 18 and announces(tab, bad_link)
  tab.click(css("#court-3"))
  click_tiles(tab, "d3 a3")
  tab.press("h")
  expect announces(tab, bad_link)
  click_tiles(tab, "d3 b3")
  expect moves_made(tab) == "1" and not announces(tab, bad_link)
}

test "another court ends the notice too" {
  tab = open_tab("/?court=19")
  expect text_of(tab, "h2") == "1 Rewind" and announces(tab, bad_link)
  tab.click("Courts")
  tab.click(css("#court-2"))
  expect not announces(tab, bad_link)
}

test "a good link says nothing of the kind, and nor does a visit that names no court" {
  tab = open_tab(each("/", "/?from=home-made-games", "/?court=3", "/?court=quake-07"))
  expect not announces(tab, bad_link)
}

test "both notices can be read at once, over a list of courts that has scrolled" {
  tab = open_page("/?court=19", progress: "null", size: (390, 600))
  tab.click("Courts")
  tab.scroll_by(css("dialog"), 0.0, 600.0)
  [first, second] = tab.bounding_boxes(role(:alert)) else panic("there aren't two notices")
  expect first.y >= 0.0 and not first.overlaps(second)
}
