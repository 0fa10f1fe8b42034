// The family that's on the page. It's kept in this browser, and each change can be undone.
import storage
import extra/undo
import ../rules/family { Family, Home }
import ../rules/person { HomeId }
import ../rules/sample { sample_family }

const storage_key = "moving-middle"

// A page that's already open keeps the last family that it read, and any other shows the sample.
pub data Unreadable { text: Text, is_sample_shown: Bool }

var history = undo.History<Family>.new(max_steps: 200)

// Undo would erase another tab's work, so a change from there ends the history.
live saved = storage.slot(storage_key, sample_family(), on.outside_change: @history.clear())

// The slot doesn't tell of a change that it can't read.
live other_tabs = storage.watch(storage_key, on.outside_change: hold_if_unreadable())

// A kept family that couldn't be read. It's held here, since the next change saves over it.
pub var unreadable: Unreadable? = none

// While a house is being dragged, the page shows it there without saving it.
var trial: (HomeId, Home)? = none

pub live saved_family = @saved.value
pub live family = with_trial(@saved.value, @trial)
pub live can_undo = @history.can_undo()
pub live can_redo = @history.can_redo()

task check_on_opening { hold_if_unreadable() }

fn hold_if_unreadable() {
  @saved.read_again()
  if not @saved.is_unreadable { return }
  text = Storage.get(:local, storage_key) else return
  @unreadable = Unreadable { text, is_sample_shown: @saved.value == sample_family() }
}

pub fn dismiss_unreadable() { @unreadable = none }

// A change that's refused, or that changes nothing, leaves no step to undo.
pub fn change<E>(make_change: fn(edit Family) fails E) fails E {
  var changed = copy @saved.value
  make_change(edit changed)
  replace_with(changed)
}

pub fn replace_with(changed: Family) {
  if changed == @saved.value { return }
  @history.record(@saved.value)
  @saved.set(changed)
}

pub fn step_back() {
  var earlier = copy @saved.value
  if @history.undo(edit earlier) { @saved.set(earlier) }
}

pub fn step_forward() {
  var later = copy @saved.value
  if @history.redo(edit later) { @saved.set(later) }
}

pub fn try_out(id: HomeId, home: Home) { @trial = (id, home) }

pub fn drop_trial() { @trial = none }

pub fn keep_trial() { replace_with(with_trial(@saved.value, @trial.take())) }

// Another tab may have removed the home since the drag began.
fn with_trial(take settled: Family, tried: (HomeId, Home)?) -> Family {
  if tried is some((id, home)) {
    settled.replace_home(id, home) catch _ {}
  }

  settled
}
