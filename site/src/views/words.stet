// The notebook's words, and the heading of the one that's open.
import icons { Icon }
import widgets/menus
import widgets/tabs
import ../rules/chain { step_of }
import ../rules/examples { examples }
import ../rules/transcript { spell }
import ../state/edits
import ../state/scene
import ../state/store
import ./word_forms { DescribeDialog, NewWordDialog }

pub view WordTabs() {
  live positions = List.filled_by(store.notebook.words.size, at => Int(at))

  <tabs.Tabs
    id="words"
    aria-label="Words"
    items={@positions}
    selected={Int(store.notebook.open)}
    on.select={edits.open_word(value)}
  >
    view label(at) { {store.notebook.words.get(at)?.title else ""} }
  </tabs.Tabs>
}

pub view Headline() {
  <div class="headline">
    <h2 class="ipa">
      for at in 0..=scene.links.size {
        if at > 0 { <span>" → "</span> }
        "[{spell(scene.steps[step_of(at)])}]"
      }
    </h2>
    <p>
      if store.current.note.is_empty() {
        (older, newer) = store.current.ends_of(0)
        "Lay out the word in {older}. Then choose {newer}, and slide a clip."
      } else {
        {store.current.note}
      }
    </p>
  </div>
}

pub view WordButtons() {
  var is_starting = false
  var is_describing = false

  <div class="row">
    <button class="small" on.click={@is_starting = true}>
      <Icon name={icons.plus}/>"New word"
    </button>
    <menus.Menu class="ghost icon small" aria-label="More">
      view label() { <Icon name={icons.ellipsis}/> }
      <menus.MenuItem on.click={@is_describing = true}>"Edit title and note"</menus.MenuItem>
      <menus.MenuItem disabled={store.notebook.words.size == 1} on.click={edits.remove_word()}>
        "Delete word"
      </menus.MenuItem>
      <menus.Submenu>
        view label() { "Add a fresh example" }
        for example in examples key example.title {
          <menus.MenuItem on.click={edits.add_word(example)}>{example.title}</menus.MenuItem>
        }
      </menus.Submenu>
    </menus.Menu>
  </div>
  if @is_starting { <NewWordDialog on.close={@is_starting = false}/> }
  if @is_describing { <DescribeDialog on.close={@is_describing = false}/> }
}
