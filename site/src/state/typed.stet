// Numbers as they are typed in a form. A form keeps each as text until it's saved, since a field
// that's tied to a number loses whatever doesn't read as one.
import unicode
import ../rules/person { Year, earliest_year, latest_year }

// `field` tells it from the others in its form.
pub data Typed { field: Text, text: Text = "" }

// Why a form wasn't saved. It has the `slip` if it's about a number that was mistyped.
pub data Problem { advice: Text, slip: Typed? = none }

pub fn of_number(field: Text, number: Int?) -> Typed {
  Typed { field, text: number.map(known => "{known}") else "" }
}

// The id of its field on the page.
pub fn Typed.element_id(self) -> HtmlName { "number-{@field}" }

// A keyboard may have digits of its own, and pasted text may have marks that don't show.
fn respelled(text: Str) -> Text {
  var plain = ""
  for char in text.chars {
    if unicode.is_default_ignorable(char) { continue }
    if unicode.digit_value(char) is some(digit) {
      plain.add("{digit}")
    } else {
      plain.push_char(char)
    }
  }

  unicode.trim(plain)
}

pub fn Typed.is_blank(self) -> Bool { respelled(@text).is_empty() }

// A comma may only stand where the page would write one, as in "1,000".
pub fn Typed.number(self) -> Int? {
  plain = respelled(@text)
  number = try plain.replace(",", "").to_int()
  if plain.has(',') and plain != number.with_commas() { none } else { number }
}

fn Typed.within(self, least: Int, most: Int, what: Str) -> Int? {
  // Only a blank field reads as nothing. Any other gives its own number, or is refused.
  claim succeeds == (@is_blank() or (@number() is some(number) and least <= number <= most))
  claim if succeeds {
    result == if @is_blank() { none } else { @number() }
  }

  if @is_blank() { return none }
  if @number() is some(number) and least <= number <= most { return number }
  fail Problem { advice: "Enter {what} from {least} to {most}.", slip: self }
}

pub fn Typed.year(self) -> Year? { @within(earliest_year, latest_year, "a year") }

// It's none while the year is blank or half typed.
pub fn Typed.year_so_far(self) -> Year? { Year.of(try @number()) }

pub fn Typed.km(self, most: Int) -> Int? { @within(0, most, "a whole number") }
