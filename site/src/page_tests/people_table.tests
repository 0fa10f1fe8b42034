// The list of people.
import test_tabs { css }
import ../families { family_of, shared_address }
import ../rules/person { Person, Stay }
import ./helpers { column, go_to, open_page, show_family }

with test_tabs

// In 1980 four people live at Applegarth, and Rosa is 473.8 km away at Highfell.
test "the table gives each person's home, and their sway on the followed pot" {
  tab = open_page()
  go_to(tab, 1980)
  expect column(tab, 1)[..6] == ["Nell", "Tom", "Rosa", "Felix", "June", "Amir"]
  expect column(tab, 2)[..6]
    == ["Applegarth", "Applegarth", "Highfell", "Applegarth", "Applegarth", "from 1986"]
  expect column(tab, 3)[..6] == ["0 km", "0 km", "0 km", "0 km", "0 km", ""]
  tab.click(css(".pot-silver"))
  expect column(tab, 3)[..6] == ["24 km", "24 km", "95 km", "24 km", "24 km", ""]

  // Sway is measured on the whole family, so it can still be read for someone who is lifted.
  tab.click("Lift Rosa away")
  expect column(tab, 3)[..3] == ["24 km", "24 km", "95 km"]
}

test "Christopher and Christophe each take one line, as Di does" {
  tab = open_page()
  show_family(tab, shared_address())
  heights = tab.bounding_boxes(css("#people .name")).map(name => name.height)
  expect heights == List.filled(5, heights[4])
}

// The broadest letters, and the places where a line could break, beside short and long homes.
test "any name of up to 12 letters has one line, inside its own cell" {
  set_time_limit(120s)
  tab = open_page()
  for name in ["Maximilianus", "Mary Frances", "Anne-Mariann", "W".repeat(12), "山".repeat(12)] {
    for home in ["Ash", "Wolverhampton Wanderers", "W".repeat(24)] {
      var family = family_of([(home[..], 100, 100, "Di Bartholomew-Maximilianus")])
      _ = family.add_person(Person(name, Stay { from: 2000, home: 0 }))
      show_family(tab, family)
      names = tab.bounding_boxes(css("#people .name"))
      expect names[2].height < 1.5 * names[0].height
      expect not tab.overflows_horizontally(css("#people .name", text: name))
      expect tab.bounding_box(css("#people table")).width <= tab.bounding_box(css("aside")).width
    }
  }
}
