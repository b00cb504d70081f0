// A button for each of the word's arrangements, and those that add, rename and delete one.
import icons { Icon }
import widgets/dialog { AlertDialog }
import ../rules/arranging { added_position }
import ../rules/chain { step_of }
import ../rules/names { ArrangementRefusal, most_arrangements }
import ../state/editor
import ../state/edits
import ../state/scene
import ../state/store
import ./entry { Entry, EntryInput, RefusalAlert }

type Naming = add(step: Size) | rename(at: Size)

pub view Arrangements() {
  var naming: Naming? = none

  // The change stops playing, so that the page behind the dialog shows what's being named.
  fn ask(next: Naming) {
    scene.pause()
    @naming = next
  }

  fn start_adding() {
    if store.current.arrangements.size < most_arrangements { return ask(:add(scene.step)) }
    scene.explain(ArrangementRefusal.too_many.reason)
  }

  <div class="bar">
    <div class="arrangements" role="group" aria-label="Arrangements">
      for at, name in store.current.arrangements key at {
        <button
          class="arrangement"
          aria-label={name}
          aria-pressed={scene.arrangement == at}
          on.click={scene.blend_to(step_of(at))}
        >
          {name}
        </button>
      }
    </div>
    <div class="row tools">
      <button class="ghost small" on.click={start_adding()}>
        <Icon name={icons.plus}/>"Add arrangement"
      </button>
      <button
        class="ghost small"
        aria-label="Rename arrangement"
        on.click={
          if scene.editable_arrangement(purpose: "rename it") is some(at) { ask(:rename(at)) }
        }
      >
        "Rename"
      </button>
      <button class="ghost small" aria-label="Delete arrangement" on.click={delete()}>
        "Delete"
      </button>
    </div>
  </div>
  if @naming is some(naming) { <NameDialog naming={naming} on.close={@naming = none}/> }
}

fn delete() {
  at = scene.editable_arrangement(purpose: "delete it") else return
  editor.cancel_drag()
  edits.remove_arrangement(at) catch refusal { scene.explain(refusal.reason) }
}

view NameDialog(naming: Naming, on.close) {
  // These stay as they were when the dialog opened, whichever word another tab goes on to.
  var word = store.current
  var position = store.notebook.open
  var entry = Entry {
    typed: if naming is :rename(at) { store.current.arrangements[at] } else { "" },
  }

  live title = if naming is :add(_) { "Add an arrangement" } else { "Rename the arrangement" }

  fn save() {
    match naming {
      :add(step) => {
        edits.add_arrangement(@word, @position, step, @entry.typed)
        scene.blend_to(step_of(added_position(step)))
      }
      :rename(at) => {
        edits.rename_arrangement(@word, @position, at, @entry.typed)
        scene.blend_to(step_of(at))
      }
    }

    on.close()
  }

  <AlertDialog aria-label={@title} on.close={on.close()}>
    <form on.submit={save() catch refusal { @entry.refusal = refusal.reason }}>
      <h2>{@title}</h2>
      if naming is :add(_) {
        <p class="hint">
          "It starts with the clips where they are now, or close by if rounding them would change the spelling."
        </p>
      }
      <label>
        "Name" <EntryInput autofocus autocomplete="off" entry={edit @entry}/>
      </label>
      <RefusalAlert entry={@entry}/>
      <footer>
        <button type="button" on.click={on.close()}>"Cancel"</button>
        <button class="primary">
          if naming is :add(_) { "Add" } else { "Save" }
        </button>
      </footer>
    </form>
  </AlertDialog>
}
