import test_tabs { css }
import ../helpers { open_page }

with test_tabs

test "the host changes with the years" {
  tab = open_page()
  expect tab.texts(css(".host h2, .host p"))
    == ["Millbrook should host in 2027", "3,151 km in all, 221 km more than at the gold."]
  tab.type("Year", "1980")
  expect tab.texts(css(".host h2, .host p"))
    == ["Applegarth should host in 1980", "474 km in all, as little as at the gold."]
}
