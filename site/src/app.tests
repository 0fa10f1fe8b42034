// That the page opens, and stands up to random steps and to the fullest family. The other page
// tests are in page_tests/, by subject.
import test_tabs { css, open_tab }
import ./families { fullest_family }
import ./page_tests/helpers { go_to, open_page, show_family }

with test_tabs

test "the page opens on the present year" {
  tab = open_tab("/")
  expect tab.value("Year") == "2027"
}

test "random steps never break the page" {
  set_time_limit(180s)
  tab = open_page()
  tab.set_frame_rate(4)
  tab.run_random_steps(80)
}

test "the fullest family can be shown and lifted" {
  set_time_limit(120s)
  tab = open_page()
  show_family(tab, fullest_family())
  tab.click("Lift Bartholomew the 5th away")
  expect tab.has_text(css(".report"), "Without Bartholomew the 5th")
  go_to(tab, 1850)
  expect tab.texts(css(".total b")) == ["0 km", "0 km", "0 km"]
  expect not tab.overflows_horizontally(css("html"))
}
