// Adding, editing and removing a person.
import test_tabs { css, role }
import ./helpers { answer_to, column, home_of, host_and_total, open_page }

with test_tabs

test "a new relative lives where the form said, in each year" {
  tab = open_page()
  tab.click("Add a person")
  tab.type("Name", "Gus")
  tab.type("First year", "1940")
  tab.type("First home", "Saltby")
  tab.click("Add a move")
  tab.type("Year of move 1", "1950")
  tab.type("Home of move 1", "Lark Rise")
  tab.type("Last year present", "1970")
  tab.click("Save")
  expect tab.texts(css("#year, #news")) == ["1940", "Gus is born at Saltby."]
  expect [1949, 1950, 1970, 1971].map(year => home_of(tab, "Gus", year))
    == ["Saltby", "Lark Rise", "Lark Rise", "until 1970"]
}

test "the form says what's wrong with a life, and Cancel leaves it as it was" {
  tab = open_page()
  tab.click("Edit Rosa")
  expect answer_to(tab, "Year of move 2", "1979")
    == "There are two moves in 1979, and a person has one home in a year."
  expect answer_to(tab, "Year of move 2", "1960") == "Each move has to come after 1960."
  expect answer_to(tab, "Year of move 2", "") == "Give each move a year, or remove it."
  tab.click("Remove move 2")
  expect answer_to(tab, "Last year present", "2018") == "Their last year can’t be before 2019."
  tab.type("Last year present", "soon")
  tab.click("Save")
  expect tab.count(role(:dialog)) == 1
  tab.click("Cancel")
  expect home_of(tab, "Rosa", 1990) == "Lark Rise" and tab.is_disabled("Undo")
}

test "removing a move from the middle keeps the others" {
  tab = open_page()
  tab.click("Edit Rosa")
  tab.click("Remove move 2")
  tab.click("Save")
  expect [1990, 2019].map(year => home_of(tab, "Rosa", year)) == ["Highfell", "Applegarth"]
}

test "a mistyped last year outlasts a change to the moves, and only a blank one is still here" {
  tab = open_page()
  tab.click("Edit Nell")
  tab.type("Last year present", "217")
  for button in ["Add a move", "Remove move 2", "Remove move 1", "Save"] {
    tab.click(button)
    expect tab.value("Last year present") == "217"
  }

  expect column(tab, 2).has("until 2016") and tab.is_disabled("Undo")
  tab.type("Last year present", "2017")
  tab.click("Save")
  expect home_of(tab, "Nell", 2027) == "until 2017"
  expect host_and_total(tab) == "Millbrook should host in 2027: 3,151 km"
  tab.click("Edit Nell")
  tab.type("Last year present", "")
  tab.click("Save")
  expect host_and_total(tab) == "Applegarth should host in 2027: 3,438 km"
}

// The sample's homes are numbered from Applegarth, and Lark Rise is the fifth.
test "a move's mistyped year stays with that move, and goes with it" {
  tab = open_page()
  tab.click("Edit Rosa")
  tab.type("Year of move 2", "198")
  tab.click("Remove move 1")
  tab.click("Save")
  expect [1, 2].flat_map(at => [tab.value("Year of move {at}"), tab.value("Home of move {at}")])
    == ["198", "4", "2019", "0"]
  tab.click("Remove move 1")
  expect [tab.value("Year of move 1"), tab.value("Home of move 1")] == ["2019", "0"]
  tab.click("Save")
  expect [2018, 2019].map(year => home_of(tab, "Rosa", year)) == ["Applegarth", "Applegarth"]
  expect tab.has_text(css("#news"), "Rosa is still at Applegarth.")
}
