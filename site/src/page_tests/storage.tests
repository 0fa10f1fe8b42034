// When the browser's storage can't be read, or is full.
import json
import test_tabs { BrowserTab, css }
import ../rules/model { Model }
import ./helpers { column, open_page, set_kept_text, show_family, storage_key }

with test_tabs

test "a saved family that can't be read is set aside, and the sample shows" {
  tab = open_page()
  set_kept_text(tab, "\{broken")
  tab.reload()
  expect tab.is_visible("Millbrook should host in 2027")
  tab.click("Edit Wren")
  tab.click("Remove")
  expect tab.stored(:local, "{storage_key}.unread") == "\{broken"
}

const cut_short = `{"homes":[[0,{"name":"Gran`

fn has_notice(tab: BrowserTab) -> Bool {
  tab.is_visible("Your family couldn’t be read, so this is the sample.")
}

fn open_with_kept(text: Str) -> BrowserTab {
  tab = open_page()
  set_kept_text(tab, text)
  tab.reload()
  tab
}

test "a kept family that can't be read has a notice on each visit, and no other does" {
  tab = open_with_kept(cut_short)
  expect tab.is_visible("Millbrook should host in 2027") and has_notice(tab)
  tab.click("Dismiss")
  expect not has_notice(tab)
  tab.reload()
  expect has_notice(tab)

  set_kept_text(tab, none)
  tab.reload()
  expect not has_notice(tab)
  show_family(tab, Model(1).family())
  tab.reload()
  expect tab.is_visible("Person 0") and not has_notice(tab)
}

test "the notice outlasts a change to the sample, and still saves the unreadable text" {
  tab = open_with_kept(cut_short)
  tab.click("Edit Kit")
  tab.type("Name", "Kat")
  tab.click("Save")
  expect tab.is_visible("Kat") and has_notice(tab)
  tab.click("Save the unreadable text")
  expect tab.downloads().map(file => file.text()) == [cut_short]
}

// Each is damaged in another way: it isn't JSON, isn't a family, or breaks one of the rules.
fn unreadable_texts() -> List<Text> {
  good = json.encode(Model(1).family())
  [
    "",
    "null",
    `{"name": "a package"}`,
    " Zoë’s 🏠\r\n\t",
    good[..good.size - 1],
    good.replace(`"from":20`, `"from":10`),
    good.replace(`"home":`, `"home":1`),
  ]
}

test "whenever and however the kept family turns unreadable, a notice offers its very text" {
  set_time_limit(120s)
  is_found_on_opening = each(true, false)
  tab = open_page()
  var has_read_a_family = false
  for text in unreadable_texts() {
    set_kept_text(tab, text)
    if is_found_on_opening { tab.reload() }
    if has_read_a_family and not is_found_on_opening {
      expect tab.is_visible("Person 0")
      expect tab.is_visible(
        "Your family couldn’t be read, so this is the last version that could be."
      )
    } else {
      expect tab.is_visible("Millbrook should host in 2027") and has_notice(tab)
    }

    // Another tab saves over every other one.
    if tab.downloads().size % 2 == 1 {
      show_family(tab, Model(1).family())
      has_read_a_family = true
    }

    tab.click("Save the unreadable text")
    tab.click("Dismiss")
    expect tab.count(css(".notice")) == 0
  }

  expect tab.downloads().map(file => file.text()) == unreadable_texts()
}

test "when the browser's storage is full, the person is told and the change still shows" {
  tab = open_page()
  tab.set_storage_full(true)
  tab.click("Edit Wren")
  tab.click("Remove")
  expect tab.has_text(css("body"), "saved")
  expect not column(tab, 1).has("Wren")
}
