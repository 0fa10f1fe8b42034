// Which dialog is open, if any, and why its form wasn't saved.
import ../rules/family { PersonId, Refusal }
import ../rules/person { HomeId, Year }
import ../rules/spot { Spot }
import ../words
import ./typed { Problem }
import ./viewing

pub type Form =
  | new_home(Spot)
  | home(HomeId)
  | new_person
  | person(PersonId)
  | new_reunion
  | reunion(Year)
  | help

pub var form: Form? = none
pub var problem: Problem? = none

pub fn open(wanted: Form) {
  viewing.pause()
  @form = wanted
  @problem = none
}

pub fn close() { @form = none }

// The form closes once its change is made. Otherwise it stays open, and says why.
pub fn submit(make_change: fn() fails Problem | Refusal) {
  make_change() catch failure {
    @problem = match failure {
      Problem(found) => found
      Refusal(refusal) => Problem { advice: words.explain(refusal) }
    }

    if @problem?.slip is some(slip) { Window.focus(slip.element_id()) }
    return
  }

  close()
}
