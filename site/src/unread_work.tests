// Saved work that can't be read never gives way to the examples without a word.
import test_tabs { BrowserTab, css, open_tab }
import ./helpers { label }

with test_tabs

const nose = ".track-nose .clip"
const examples_notice = "Your saved work couldn’t be read, so these are the examples."

fn notice(tab: BrowserTab) -> Text { tab.texts(css(".unread-work p")).join("") }

fn dismiss(tab: BrowserTab) { tab.click(css(".unread-work button", text: "Dismiss")) }

fn download(tab: BrowserTab) -> List<Text> {
  before = tab.downloads().size
  tab.click("Download what was saved")
  tab.downloads()[before..].map(file => file.text())
}

// Saves a notebook in which film is called "mine", and returns its text.
fn save_work(tab: BrowserTab) -> Text {
  tab.type("Shortest sound", "25")
  saved = tab.stored(:local, "notebook") else panic("nothing was saved")
  mine = saved.replace(`"title":"film"`, `"title":"mine"`)
  tab.store(:local, "notebook", mine)
  mine
}

fn with_bad_threshold(saved: Str) -> Text { saved.replace(`"threshold":25`, `"threshold":2500`) }

fn open_on(tab: BrowserTab, saved: Str) {
  tab.store(:local, "notebook", saved)
  tab.reload()
}

test "the notice of unreadable work stays through edits and reloads, until it's dismissed" {
  tab = open_tab("/")
  expect notice(tab) == ""
  spoiled = with_bad_threshold(save_work(tab))
  open_on(tab, spoiled)
  expect notice(tab) == examples_notice and tab.is_visible("film")
  expect download(tab) == [spoiled]

  tab.press_in(css(nose), "left")
  tab.reload()
  expect label(tab, nose) == "Nose open, 260 to 360 ms" and notice(tab) == examples_notice
  expect download(tab) == [spoiled]

  dismiss(tab)
  expect notice(tab) == ""
  tab.reload()
  expect notice(tab) == "" and tab.stored(:local, "notebook.unread") == spoiled
}

type Damage = bad_value | cut_short | emptied
type Step = spoil(Damage) | mend | move_clip | reload | dismiss
type Steps = List<Step> where it.size <= 8

fn damaged(saved: Str, damage: Damage) -> Text {
  match damage {
    :bad_value => with_bad_threshold(saved)
    :cut_short => " {saved.first_bytes(100)}\r\n"
    :emptied => ""
  }
}

test "whatever is done, the notice offers just the unread work that hasn't been dismissed" (
  first: Damage,
  steps: Steps,
) {
  set_time_limit(120s)
  tab = open_tab("/")
  saved = save_work(tab)
  var in_place = copy saved, set_aside = List<Text>(), offered = List<Text>()
  for step in [Step.spoil(first)] + steps {
    match step {
      :spoil(_) | :mend => {
        next = if step is :spoil(damage) { damaged(saved, damage) } else { saved }
        if next == in_place { continue }

        // Text that's written over by hand is beyond the page's help, unless it has a copy.
        offered.retain(text => text != next and set_aside.has(text))
        if next != saved { offered.push(next) }
        open_on(tab, next)
        in_place = next
      }
      :move_clip => {
        tab.press_in(css(nose), "left")
        set_aside.push(in_place)
        in_place = tab.stored(:local, "notebook") else panic("nothing was saved")
      }
      :reload => tab.reload()
      :dismiss => {
        if not offered.is_empty() { dismiss(tab) }
        offered.clear()
      }
    }

    expect notice(tab).is_empty() == offered.is_empty()
    if not offered.is_empty() { expect download(tab).sorted() == offered.sorted() }
  }
}
