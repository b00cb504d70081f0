// Says that saved work couldn't be read, and offers it as a file.
import browser
import icons { Icon }
import ../state/unread

pub view UnreadNotice() {
  if not unread.offered.is_empty() {
    <div class="alert warning unread-work" role="alert">
      <p>
        if unread.mentions_examples {
          "Your saved work couldn’t be read, so these are the examples."
        } else {
          "Some saved work couldn’t be read."
        }
      </p>
      <div class="row">
        <button class="small" on.click={download()}>
          <Icon name={icons.download}/>"Download what was saved"
        </button>
        <button class="ghost small" on.click={dismiss()}>"Dismiss"</button>
      </div>
    </div>
  }
}

fn download() {
  for text in unread.offered { Files.download(File([text], "notebook.json")) }
}

// The focus would otherwise go with the button, and the page's keys would stop working.
fn dismiss() {
  Window.focus("timeline")
  unread.dismiss()
}
