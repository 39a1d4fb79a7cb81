// Warns, on every screen, of each saved register that can't be read, and offers it as a download.
import browser
import widgets/dialog
import widgets/toasts
import ../state/desk
import ../state/unreadable

pub view UnreadableNotice() {
  for at, saved in unreadable.found key at {
    <div class="alert danger unreadable" role="alert">
      <div class="stack">
        <p>
          if saved.is_current and desk.is_sample {
            "The register that's saved in this browser can't be read, so this is the sample town. Restore a backup if you have one."
          } else {
            "A register that was saved in this browser can't be read."
          }
          " Its text is kept until you discard it."
        </p>
        <div class="row">
          <button class="small" on.click={download(saved.text)}>"Download it"</button>
          <button class="small" on.click={ask_to_discard(saved.text)}>"Discard it"</button>
        </div>
      </div>
    </div>
  }
}

fn download(text: Str) { Files.download(File([text], "unreadable-register.json")) }

action ask_to_discard(text: Text) {
  skip if running

  is_sure = await dialog.confirm(
    "Discard the register that can't be read?",
    detail: "Undo can't bring it back, so download it first if you may need it.",
    accept: "Discard",
    is_destructive: true,
  )
  if not is_sure { return }

  unreadable.discard(text)
  toasts.show("Discarded the register that couldn't be read.")
}
