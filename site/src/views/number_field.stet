// A field for a year or a place, and what a form says when it isn't saved.
import ../state/typed { Problem, Typed }
import ../words

// The field is marked for as long as it holds the slip that was refused.
pub view NumberField(edit entry: Typed, problem: Problem?, ...input) {
  is_refused = problem?.slip == @entry

  <input
    id="number-{@entry.field}"
    inputmode="numeric"
    aria-invalid={is_refused}
    aria-describedby={if is_refused { "slip" } else { none }}
    value={edit @entry.text}
    ...
  />
}

// It goes just under that entry's field, and outside its label.
pub view SlipNote(entry: Typed, problem: Problem?) {
  if problem is some(found) and found.slip == entry {
    <p id="slip" class="problem" role="alert">{found.advice}</p>
  }
}

// Any other problem is told at the form's foot.
pub view FormNote(problem: Problem?, is_stale: Bool) {
  <p class="problem" role="alert">
    if is_stale {
      {words.changed_elsewhere}
    } else if problem is some(found) and found.slip is none {
      {found.advice}
    }
  </p>
}

pub fn focus_slip(problem: Problem) {
  if problem.slip is some(slip) { Window.focus("number-{slip.field}") }
}
