// The saved work that couldn't be read, and the notice of it that all the tabs share.
import storage
import ../rules/notice { Notice }

live slot = storage.slot("unread-notice", Notice {})

var texts = List<Text>()

pub live offered = @texts.filter(text => @slot.value.offers(text))
pub live mentions_examples = @slot.value.mentions_examples

// Looks at what's stored for the slot called `key`. Text that a slot can't read stays there until
// its next save, which copies it to KEY.unread, or to KEY.unread.2 and so on if that's taken.
// If the text arrives while a tab is open, that tab keeps its work, and doesn't show the examples.
pub fn look(key: Str, is_unreadable: Bool, has_work: Bool) {
  copies = Storage.keys(:local).filter(it => it.starts_with("{key}.unread"))
  @texts = copies.filter_map(it => Storage.get(:local, it))
  @slot.read_again()
  if not is_unreadable { return keep(Notice { ..@slot.value, replaced: none }) }

  text = Storage.get(:local, key) else return
  if not @texts.has(text) { @texts.push(text) }
  if not has_work { keep(@slot.value.with_examples_for(text)) }
}

pub fn dismiss() {
  shown = copy @offered
  @slot.read_again()
  keep(@slot.value.dismissing(shown))
}

fn keep(notice: Notice) {
  if notice != @slot.value { @slot.set(notice) }
}
