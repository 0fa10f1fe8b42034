// Which dialog is open, if any.
import ../rules/family { PersonId }
import ../rules/person { HomeId, Year }
import ../rules/spot { Spot }
import ./viewing

pub type Form =
  | new_home(Spot)
  | home(HomeId)
  | new_person
  | person(PersonId)
  | new_reunion
  | reunion(Year)
  | help

pub var form: Form? = none

pub fn open(wanted: Form) {
  viewing.pause()
  @form = wanted
}

pub fn close() { @form = none }
