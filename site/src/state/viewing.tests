import json
import test_tabs { css }
import ../page_tests/helpers { open_page, set_kept_text }
import ../rules/sample { sample_family }

with test_tabs

type Way = by_undo | by_redo | by_another_tab | by_a_file

// The family changes in one name, which is Rosa's or someone else's.
test "however the family is swapped, nobody is lifted but the person who was" {
  set_time_limit(120s)
  (way, is_rosa_gone) = (each(Way.all), each(true, false))
  swapped = json.encode(sample_family()).replace(if is_rosa_gone { "Rosa" } else { "Kit" }, "Ada")
  tab = open_page()
  tab.add_file("swapped.json", "application/json", swapped.bytes)
  tab.add_file("sample.json", "application/json", json.encode(sample_family()).bytes)
  if way is :by_undo | :by_redo { tab.type(css("input[type=file]"), "swapped.json") }
  if way == :by_redo { tab.click("Undo") }
  if way == :by_undo {
    tab.type(css("input[type=file]"), "sample.json")
    tab.click("Replace")
  }

  tab.click("Lift Rosa away")
  match way {
    :by_undo => tab.click("Undo")
    :by_redo => tab.click("Redo")
    :by_another_tab => set_kept_text(tab, swapped)
    :by_a_file => tab.type(css("input[type=file]"), "swapped.json")
  }

  // Opening a file always puts them back.
  is_put_back = is_rosa_gone or way == :by_a_file
  expect tab.is_visible("Ada")
  expect tab.texts(css(".report strong")) == if is_put_back { [] } else { ["Without Rosa,"] }
}
