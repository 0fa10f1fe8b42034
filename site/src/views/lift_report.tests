import test_tabs { css }
import ../cases
import ../helpers { open_page, show_family }

with test_tabs

test "three homes at one address are named as a list, and host" {
  tab = open_page()
  show_family(tab, cases.shared_address())
  expect tab.texts(css(".host h2")) == ["Ash, Cedar & Dell should host in 2027"]
  tab.click("Lift Christopher away")
  expect tab.texts(css(".report p"))[0].ends_with(". Ash, Cedar & Dell still host.")
}
