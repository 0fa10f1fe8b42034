// The timeline, its news and Play.
import test_tabs { BrowserTab, css, wait }
import ../families { oak_elm_and_fir }
import ./helpers { go_to, open_page, show_family }

with test_tabs

fn year_and_news(tab: BrowserTab) -> List<Text> { tab.texts(css("#year, #news")) }

test "the arrows go from one event to the next, and stop at the ends" {
  tab = open_page()
  expect year_and_news(tab) == ["2027", "2024: Kit moves to Far Skerry."]
  expect tab.is_disabled("Next event")
  tab.click("Previous event")
  tab.click("Previous event")
  expect year_and_news(tab) == ["2022", "Reunion at Millbrook. Wren is born at Highfell."]
  go_to(tab, 1958)
  expect tab.is_disabled("Previous event")
  tab.click("Next event")
  expect year_and_news(tab) == ["1960", "Rosa is born at Applegarth."]
}

test "the timeline reaches next year, and marks each reunion" {
  tab = open_page()
  tab.press("k")
  expect tab.value("Year") == "2028" and tab.texts(css(".years small")) == ["1958", "2028"]
  lives = tab.bounding_box(css(".lives"))
  marks = tab.bounding_boxes(css(".timeline .reunion"))
  expect marks.map(mark => (1958.0 + 70.0 * (mark.x + 5.0 - lives.x) / lives.width).round())
    == [2015.0, 2019.0, 2022.0]
}

test "the timeline reaches a reunion outside every life, and the arrows stop at it" {
  tab = open_page()
  show_family(tab, oak_elm_and_fir([(2040, "Barn"), (1980, "Oak")]))
  expect tab.texts(css(".years small")) == ["1980", "2040"]
  tab.click("Next event")
  expect year_and_news(tab) == ["2040", "Reunion at Barn."]
  go_to(tab, 1990)
  tab.click("Previous event")
  expect year_and_news(tab) == ["1980", "Reunion at Oak."]
}

test "Play runs on to a reunion that's still to come, and starts over from next year too" {
  tab = open_page()
  tab.set_frame_rate(2)
  go_to(tab, 2028)
  tab.click("Play")
  expect tab.value("Year") == "1958"
  show_family(tab, oak_elm_and_fir([(2028, "Barn")]))
  wait(1m)
  expect tab.value("Year") == "2028" and tab.is_visible("Play")
}

test "Play starts over from the last year, and stops there again" {
  tab = open_page()
  tab.set_frame_rate(2)
  tab.click("Play")
  expect tab.value("Year") == "1958"
  wait(1m)
  expect tab.value("Year") == "2027" and tab.is_visible("Play")
}

test "pausing, or taking hold of the slider, stops the years" {
  tab = open_page()
  tab.set_frame_rate(2)
  go_to(tab, 1970)
  tab.click("Play")
  wait(500ms)
  tab.click("Pause")
  wait(3s)
  expect tab.value("Year") == "1972"
  tab.click("Play")
  go_to(tab, 2000)
  wait(3s)
  expect tab.value("Year") == "2000"
}

test "a stripe covers its person's years, with a dot for each move" {
  tab = open_page()
  lives = tab.bounding_box(css(".lives"))
  tom = tab.bounding_boxes(css(".stripe"))[1]
  expect (1958.0 + 70.0 * tom.width / lives.width).round() == 2005.0
  first_move = tab.bounding_boxes(css(".move"))[0]
  expect (1958.0 + 70.0 * (first_move.x + 4.5 - lives.x) / lives.width).round() == 2009.0
}
