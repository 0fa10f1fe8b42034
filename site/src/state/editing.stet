// Which dialog is open, if any.
import ../rules/family { PersonId }
import ../rules/person { HomeId }
import ../rules/spot { Spot }
import ./viewing

pub type Form = new_home(Spot) | home(HomeId) | new_person | person(PersonId) | help

pub var form: Form? = none

pub fn open(wanted: Form) {
  viewing.pause()
  @form = wanted
}

pub fn close() { @form = none }
