// Saving the family to a file, and swapping it for another.
import browser
import json
import widgets/dialog
import widgets/toasts
import ../rules/family { Family }
import ../rules/sample { sample_family }
import ./album
import ./viewing

// The fullest family takes about a tenth of this.
const largest_file = 2_000_000

pub fn download() {
  Files.download(File([json.encode(album.saved_family)], "family.json"))
}

pub fn download_unreadable(text: Str) { Files.download(File([text], "unreadable-family.txt")) }

pub action open(file: File) {
  queue if running

  text = if Files.size(file) <= largest_file { await Files.read_text(file) } else { none }
  opened = json.try_decode<Family>(text else "") else {
    toasts.show("That isn’t a family that was saved from this page.", kind: :error)
    return
  }

  await swap_in(opened)
}

pub action start_with(wanted: Family) {
  skip if running

  await swap_in(wanted)
}

// Undo doesn't outlast a reload, so someone's own family is only replaced if they agree.
fn swap_in(wanted: Family) {
  is_own_work = not album.saved_family.homes.is_empty() and album.saved_family != sample_family()
  if is_own_work {
    detail = "To keep it for good, cancel and save it to a file first."
    if not await dialog.confirm(
      "Replace this family?",
      detail: detail,
      accept: "Replace",
      is_destructive: true,
    ) {
      return
    }
  }

  album.replace_with(wanted)
  viewing.put_back()
  viewing.go_to(viewing.this_year)
}
