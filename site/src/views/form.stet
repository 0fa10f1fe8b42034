// The dialog and the fields that the forms for a home, a person and a reunion share.
import widgets/dialog
import ../rules/person { HomeId, max_name_length }
import ../state/album
import ../state/editing
import ../state/typed { Typed }
import ../words

// Its handlers make their changes through `editing.submit`. A form is stale once another tab has
// changed what it's about.
pub view FormDialog(what: Str, is_new: Bool, is_stale: Bool, children: view(), on.save, on.remove) {
  // This kind stays open after a click outside, which would lose what was typed.
  <dialog.AlertDialog role="dialog" aria-labelledby="form-title" on.close={editing.close()}>
    <form on.submit={on.save()}>
      <h2 id="form-title">
        if is_new { "A new {what}" } else { "Edit this {what}" }
      </h2>
      children()
      // A slip is told under its own field instead.
      <p class="problem" role="alert">
        if is_stale {
          {words.changed_elsewhere}
        } else if editing.problem is some(found) and found.slip is none {
          {found.advice}
        }
      </p>
      <footer>
        if not is_new {
          <button
            type="button"
            class="ghost danger remove"
            disabled={is_stale}
            on.click={on.remove()}
          >
            "Remove"
          </button>
        }
        <button type="button" on.click={editing.close()}>"Cancel"</button>
        <button class="primary" disabled={is_stale}>"Save"</button>
      </footer>
    </form>
  </dialog.AlertDialog>
}

// Two fields, side by side.
pub view Pair(children: view()) { <div class="pair">children()</div> }

pub view NameField(edit name: Text) {
  <label>
    "Name"
    <input autofocus dir="auto" autocomplete="off" maxlength={max_name_length} value={edit @name}/>
  </label>
}

// A field for a year or a place. A slip in it is told just under it.
pub view NumberField(label: Str, edit entry: Typed, ...input) {
  <div>
    <label>{label}<NumberInput entry={edit @entry} .../></label>
    <SlipNote entry={@entry}/>
  </div>
}

// The same for a row of a grid, where the label doesn't show and the grid has to place `#slip`.
pub view NumberCell(label: Str, edit entry: Typed, ...input) {
  <NumberInput aria-label={label} entry={edit @entry} .../>
  <SlipNote entry={@entry}/>
}

// It's marked for as long as it holds the slip that was refused.
view NumberInput(edit entry: Typed, ...input) {
  is_refused = editing.problem?.slip == @entry

  <input
    id={@entry.element_id()}
    inputmode="numeric"
    aria-invalid={is_refused}
    aria-describedby={if is_refused { "slip" } else { none }}
    value={edit @entry.text}
    ...
  />
}

view SlipNote(entry: Typed) {
  if editing.problem is some(found) and found.slip == entry {
    <p id="slip" class="problem" role="alert">{found.advice}</p>
  }
}

pub view HomePicker(label: Str, edit home: HomeId) {
  <select aria-label={label} value={edit @home}>
    for id, choice in album.family.homes key id {
      <option value="{id}" dir="auto">{choice.name}</option>
    }
  </select>
}
