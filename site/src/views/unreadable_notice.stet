// Says that the family in the browser couldn't be read, and offers what's left of it.
import ../state/album
import ../state/files

pub view UnreadableNotice() {
  kept = album.unreadable else return
  shown = if kept.is_sample_shown { "the sample" } else { "the last version that could be" }

  <div class="notice" role="alert">
    <p>
      <strong>"Your family couldn’t be read, so this is {shown}."</strong>
      " A change here takes its place in this browser, so save its text if you want to keep it."
    </p>
    <button class="small" on.click={files.download_unreadable(kept.text)}>
      "Save the unreadable text"
    </button>
    <button class="ghost small" on.click={album.dismiss_unreadable()}>"Dismiss"</button>
  </div>
}
