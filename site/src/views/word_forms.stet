// The dialogs that start a word and describe it. They hold typed text, so a click outside does
// nothing.
import widgets/dialog { AlertDialog }
import ../rules/chain { step_of }
import ../rules/layout { lay_out, most_sounds }
import ../rules/names { first_names }
import ../rules/word { Word }
import ../state/edits
import ../state/scene
import ../state/store

const letters: List<Text> = ["ə", "æ", "ɑ", "ø", "ɨ", "ŋ", "θ", "ð", "ʃ", "ʒ", "ɣ"]

fn title_from(typed: Str) -> Text {
  if typed.is_blank() { "untitled" } else { typed.trim() }
}

pub view NewWordDialog(on.close) {
  var typed = ""
  live draft = lay_out(@typed, store.rows)

  fn create() {
    :ready(clips) = @draft else return
    edits.add_word(Word { title: title_from(@typed), note: "", arrangements: first_names, clips })
    scene.blend_to(step_of(if clips.is_empty() { 0 } else { 1 }))
    on.close()
  }

  <AlertDialog aria-label="Start a word" on.close={on.close()}>
    <form on.submit={create()}>
      <h2>"Start a word"</h2>
      <label>
        "Older pronunciation"
        <input
          id="typed"
          class="ipa"
          autofocus
          autocapitalize="off"
          placeholder="amla"
          value={edit @typed}
        />
      </label>
      <div class="row letters">
        for letter in letters {
          <button
            type="button"
            class="small ipa"
            on.click={
              @typed += letter
              Window.focus("typed")
            }
          >
            {letter}
          </button>
        }
      </div>
      <p class="hint" role="status">
        match @draft {
          :ready(_) => "This only drafts the clips. Leave it blank for an empty timeline."
          :not_in_table(rest) => "The table has no symbol at the start of “{rest}”."
          :too_long => "There’s room for {most_sounds} sounds."
        }
      </p>
      <footer>
        <button type="button" on.click={on.close()}>"Cancel"</button>
        <button class="primary" disabled={@draft is not :ready(_)}>"Lay it out"</button>
      </footer>
    </form>
  </AlertDialog>
}

pub view DescribeDialog(on.close) {
  // These stay as they were when the dialog opened, whichever word another tab goes on to.
  var word = store.current
  var position = store.notebook.open
  var title = store.current.title
  var note = store.current.note

  <AlertDialog aria-label="Describe the word" on.close={on.close()}>
    <form
      on.submit={
        edits.describe_word(@word, @position, title_from(@title), @note.trim())
        on.close()
      }
    >
      <label>"Title" <input maxlength="30" value={edit @title}/></label>
      <label>"Note" <textarea value={edit @note}></textarea></label>
      <footer>
        <button type="button" on.click={on.close()}>"Cancel"</button>
        <button class="primary">"Save"</button>
      </footer>
    </form>
  </AlertDialog>
}
