// Which form is open, if any.
import ../rules/person { HomeId }
import ../rules/spot { Spot }
import ./viewing

pub type Form = new_home(Spot) | home(HomeId)

pub var form: Form? = none

pub fn open(wanted: Form) {
  viewing.pause()
  @form = wanted
}

pub fn close() { @form = none }
