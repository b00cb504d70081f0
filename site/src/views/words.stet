// The notebook's words, and the heading of the one that's open.
import widgets/tabs
import ../state/scene
import ../state/store

pub view WordTabs() {
  live positions = List.filled_by(store.saved.words.size, at => Int(at))

  <tabs.Tabs
    id="words"
    aria-label="Words"
    items={@positions}
    selected={Int(store.saved.open)}
    on.select={store.open_word(value)}
  >
    view label(at) { {store.saved.words.get(at)?.title else ""} }
  </tabs.Tabs>
}

pub view Headline() {
  <div class="headline">
    <h2 class="ipa">"[{scene.spellings[0]}]" <span>" → "</span> "[{scene.spellings[100]}]"</h2>
    <p>{store.current.note}</p>
  </div>
}
