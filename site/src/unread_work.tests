// Saved work that can't be read never gives way to the examples without a word.
import random
import test_tabs { BrowserTab, css, open_blank_tab, open_tab }
import ./helpers {
  find_saved, headline, label, nose, put_saved, replace_in_saved, saved_text, sounds,
}

with test_tabs

const examples_notice = "Your saved work couldn’t be read, so these are the examples."

fn notice(tab: BrowserTab) -> Text { tab.texts(css(".unread-work p")).join("") }

fn dismiss(tab: BrowserTab) { tab.click(css(".unread-work button", text: "Dismiss")) }

fn download(tab: BrowserTab) -> List<Text> {
  before = tab.downloads().size
  tab.click("Download what was saved")
  tab.downloads()[before..].map(file => file.text())
}

// Saves a notebook in which film is called "mine", and returns its text.
fn save_work(tab: BrowserTab) -> Text {
  tab.type("Shortest sound", "25")
  replace_in_saved(tab, `"title":"film"`, `"title":"mine"`)
  saved_text(tab)
}

fn with_bad_threshold(saved: Str) -> Text { saved.replace(`"threshold":25`, `"threshold":2500`) }

fn reload_with(tab: BrowserTab, saved: Str) {
  put_saved(tab, saved)
  tab.reload()
}

test "the notice of unreadable work stays through edits and reloads, until it's dismissed" {
  tab = open_tab("/")
  expect notice(tab) == ""
  spoiled = with_bad_threshold(save_work(tab))
  reload_with(tab, spoiled)
  expect notice(tab) == examples_notice and tab.is_visible("film")
  expect download(tab) == [spoiled]

  tab.press_in(css(nose), "left")
  tab.reload()
  expect label(tab, nose) == "Nose open, 260 to 360 ms" and notice(tab) == examples_notice
  expect download(tab) == [spoiled]

  dismiss(tab)
  expect notice(tab) == ""
  tab.reload()
  expect notice(tab) == "" and tab.stored(:local, "notebook.unread") == spoiled
}

type Damage = bad_value | cut_short | emptied
type Act = spoil(Damage) | mend | move_clip | reload | dismiss

// Each run needs a browser, so a few long ones are drawn from fixed seeds.
fn draw_acts(seed: u64) -> List<Act> {
  kinds: List<Act> = [:mend, :move_clip, :move_clip, :reload, :dismiss, :dismiss]
  choices = kinds + Damage.all.map(damage => Act.spoil(damage))
  var source = random.new(seed), acts = List<Act>()
  for _ in 0..20 { acts.push(choices[source.below(choices.size)]) }
  acts
}

fn damaged(saved: Str, damage: Damage) -> Text {
  match damage {
    :bad_value => with_bad_threshold(saved)
    :cut_short => " {saved.first_bytes(100)}\r\n"
    :emptied => ""
  }
}

test "whatever is done, the notice offers just the unread work that hasn't been dismissed" {
  set_time_limit(120s)
  tab = open_tab("/")
  saved = save_work(tab)
  var in_place = copy saved, set_aside = List<Text>(), offered = List<Text>()
  for act in draw_acts(u64(each(0..8))) {
    match act {
      :spoil(_) | :mend => {
        next = if act is :spoil(damage) { damaged(saved, damage) } else { saved }
        if next == in_place { continue }

        // Text that's written over by hand is beyond the page's help, unless it has a copy.
        offered.retain(text => text != next and set_aside.has(text))
        if next != saved { offered.push(next) }
        reload_with(tab, next)
        in_place = next
      }
      :move_clip => {
        tab.press_in(css(nose), "left")
        set_aside.push(in_place)
        in_place = saved_text(tab)
      }
      :reload => tab.reload()
      :dismiss => {
        if not offered.is_empty() { dismiss(tab) }
        offered.clear()
      }
    }

    expect notice(tab).is_empty() == offered.is_empty()
    if not offered.is_empty() { expect download(tab).sorted() == offered.sorted() }
  }
}

test "a dismissal lasts with no edit, but not once that text has replaced other work again" {
  tab = open_tab("/")
  spoiled = with_bad_threshold(save_work(tab))
  for _ in 0..2 {
    reload_with(tab, spoiled)
    expect notice(tab) == examples_notice and download(tab) == [spoiled]
    tab.press_in(css(nose), "left")
    expect download(tab) == [spoiled]
    dismiss(tab)
  }

  reload_with(tab, "null")
  expect download(tab) == ["null"]
  dismiss(tab)
  tab.reload()
  expect notice(tab) == "" and find_saved(tab) == "null"
  tab.press_in(css(nose), "left")
  expect notice(tab) == "" and tab.stored(:local, "notebook.unread") == spoiled
}

test "work that's unreadable in its turn doesn't push the earlier work out of the notice" {
  tab = open_tab("/")
  for text in ["first", "second"] {
    reload_with(tab, text)
    tab.click("bon")
  }

  tab.reload()
  expect download(tab) == ["first", "second"]
}

test "every tab has the notice, until one of them dismisses it" {
  one = open_tab("/")
  put_saved(one, "spoiled")
  expect notice(one) == examples_notice
  other = open_tab("/")
  other.click("bon")
  expect notice(one) == examples_notice and download(one) == ["spoiled"]
  dismiss(other)
  one.click("oro")
  expect notice(one) == "" and notice(other) == ""
}

test "a tab that still has its work doesn't call it the examples, until a reload makes it so" {
  tab = open_tab("/")
  _ = save_work(tab)
  put_saved(tab, "first", is_heard: false)
  tab.press_in(css(nose), "left")
  tab.reload()
  expect notice(tab) == "Some saved work couldn’t be read." and tab.is_visible("mine")
  put_saved(tab, "second")
  expect download(tab) == ["first", "second"]
  dismiss(tab)
  tab.reload()
  expect notice(tab) == examples_notice and download(tab) == ["second"]
}

test "the notice and its download need no room in the browser" {
  tab = open_blank_tab()
  put_saved(tab, "spoiled")
  tab.set_storage_full(true)
  tab.visit("/")
  tab.click("bon")
  expect notice(tab) == examples_notice and download(tab) == ["spoiled"]
  dismiss(tab)
  expect notice(tab) == ""

  // That dismissal couldn't be saved.
  tab.reload()
  tab.set_storage_full(false)
  tab.click("bon")
  tab.reload()
  expect notice(tab) == examples_notice and download(tab) == ["spoiled"]
}

test "a saved threshold that's out of range never reaches the transcription" {
  tab = open_tab("/")
  tab.type("Shortest sound", "25")
  replace_in_saved(tab, `"threshold":25`, `"threshold":0`)
  tab.reload()
  expect tab.value("Shortest sound") == "30" and sounds(tab) == "θ u n d r e"
}

test "a saved chain that breaks the rules gets the notice of unreadable work" {
  tab = open_tab("/")
  tab.click("cambra")
  saved = saved_text(tab)
  for names in [`"Latin","Catalan"`, `"Latin","Latin","Catalan"`, `"Latin","","Catalan"`] {
    put_saved(tab, saved.replace(`"Latin","Early Romance","Catalan"`, names))
    tab.reload()
    expect tab.count(css(".unread-work")) == 1 and headline(tab) == "[θunre] → [θundre]"
  }
}
