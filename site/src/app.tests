import test_tabs { open_tab }

test "the page opens on the present year" with test_tabs {
  tab = open_tab("/")
  expect tab.value("Year") == "2027"
}
