import test_tabs { BrowserTab, css, open_tab }
import ../helpers { enter, headline, hold_and_move, label, nose, open_touch_screen }

with test_tabs

test "typed times change one arrangement, and the newer can be matched to the older" {
  tab = open_tab("/")
  tab.click(css(nose))
  expect tab.value("Older start") == "310" and tab.value("Newer end") == "365"
  enter(tab, "Older end", "350")
  expect headline(tab) == "[θundre] → [θundre]" and label(tab, nose) == "Nose open, 265 to 365 ms"
  tab.click("Match previous for Newer")
  expect label(tab, nose) == "Nose open, 310 to 350 ms"
}

test "a time that's off the timeline is refused, and one past the other end pushes it" {
  tab = open_tab("/")
  tab.click(css(nose))
  for mistake in ["701", "-1", "soon", ""] {
    enter(tab, "Newer start", mistake)
    expect label(tab, nose) == "Nose open, 265 to 365 ms"
  }

  enter(tab, "Newer start", "500")
  expect label(tab, ".absent") == "Nose open, 500 to 500 ms"
}

test "a time that's typed just before choosing another clip goes to the first clip" {
  tab = open_tab("/")
  tab.click(css(nose))
  tab.type("Newer end", "400")
  tab.click(css(".track-voice .clip"))
  expect label(tab, nose) == "Nose open, 265 to 400 ms" and tab.value("Newer end") == "630"
}

fn drag_by_finger(tab: BrowserTab, clip: Str) {
  tab.finger_down(css(clip), 40.0, 10.0)
  for x in [55.0, 70.0] { tab.finger_move(css(clip), x, 10.0) }
  tab.finger_up()
}

test "a time that's typed just before a finger drags another clip is kept" {
  tab = open_touch_screen()
  tab.click(css(nose))
  tab.type("Newer end", "400")
  drag_by_finger(tab, ".track-voice .clip")
  expect tab.value("Older end") == "630" and tab.value("Newer end") != "630"
  expect label(tab, nose) == "Nose open, 265 to 400 ms"
}

type Way = click | tap | mouse_drag | finger_drag

test "however a clip is taken up, it gets the focus, and a typed time is saved first" {
  set_time_limit(120s)
  way = Way.all[each(0..4)]
  tab = open_touch_screen()
  for (clip, older_end) in [(".track-voice .clip", "450"), (nose, "460")] {
    tab.click(css(nose))
    tab.type("Older end", older_end)
    match way {
      :click => tab.click(css(clip))
      :tap => tab.tap(css(clip))
      :mouse_drag => {
        hold_and_move(tab, css(clip), 40.0, 70.0, 10.0)
        tab.pointer_up()
      }
      :finger_drag => drag_by_finger(tab, clip)
    }

    expect tab.is_focused(css(clip))
    tab.reload()
    tab.click(css(nose))
    expect tab.value("Older end") == older_end
  }
}

test "a clip's gesture can be changed" {
  tab = open_tab("/")
  tab.click("Tongue tip on teeth, 60 to 170 ms")
  tab.type("Gesture", "grooved")
  expect headline(tab) == "[sunre] → [sundre]"
}

test "a clip that's added to the newer arrangement is new, and one added to the older is inherited" {
  tab = open_tab("/")
  tab.type("Playhead", "700")
  tab.click("Add to Lips")
  tab.click("Lips closed")
  expect headline(tab) == "[θunre] → [θundrebp]" and tab.value("Newer start") == "600"
  tab.click("Delete clip")
  tab.click("Older")
  tab.click("Add to Lips")
  tab.click("Lips closed")
  expect headline(tab) == "[θunrebp] → [θundrebp]"
}

test "pressing Delete twice deletes one clip" {
  tab = open_tab("/")
  tab.press_in("Tongue tip on teeth, 60 to 170 ms", "delete")
  tab.press("delete")
  expect tab.texts(css(".track-tip .clip")) == ["closed", "trilled"]
}
