// The sound whose symbol is being typed over.
import ../rules/stretches { Stretch }
import ../rules/word { Word }
import ./editor
import ./edits
import ./scene
import ./store

// `return_to` is the id of the element that gets the focus back.
data Target { word: Word, step: Size, sound: Stretch, return_to: Text }

var target: Target? = none

// What's typed must never land on a sound that has taken the chosen one's place.
pub live sound: Stretch? = if @target is some(it) and is_in_view(it) { it.sound } else { none }

fn is_in_view(it: Target) -> Bool {
  it.word == store.current and it.step == scene.step and scene.sounds.has(it.sound)
}

// Otherwise the field would come back if its sound did.
task forget_what_has_gone {
  run while @target is not none and @sound is none

  cancel()
}

pub fn begin(chosen: Stretch, return_to: Str) {
  // The sound has to hold still, and be one that the saved word makes.
  scene.pause()
  editor.cancel_drag()
  @target = Target { word: store.current, step: scene.step, sound: chosen, return_to }
}

pub fn accept(typed: Str) {
  chosen = @sound else return
  if edits.correct_sound(scene.step, chosen, typed) { finish() }
}

pub fn finish() {
  if @target is some(it) { Window.focus(it.return_to) }
  cancel()
}

pub fn cancel() { @target = none }
