fn number_in(text: Str) -> Int? { Typed { field: "any", text }.number() }

expect ["12", " 12\u{a0}", "+12", "012", "١٢", "۱۲", "１２", "\u{200f}12"].all(
  text => number_in(text) == 12
)

expect number_in("1,000") == 1000

expect ["", "12.0", "12,0", "0,012", "1,0,0", "1 000", "1e2", "0x10", "1_0", "²"].all(
  text => number_in(text) is none
)

test "a number reads back as it was shown" (number: Int?) {
  shown = of_number("any", number)
  expect shown.number() == number and shown.is_blank() == (number is none)
}

test "text with a letter in it is never taken for a blank or a year" (before: Text, after: Text) {
  slip = Typed { field: "any", text: "{before}o{after}" }
  expect slip.year() fails Problem { advice: "Enter a year from 1850 to 2100.", .. }
}
