import test_tabs { css, open_tab, wait }
import ../helpers {
  add_named, arrangements, enter, headline, history, nose, open_at, refusal, rename_to, stages,
  times, whereabouts,
}

with test_tabs

test "a deleted arrangement's neighbors blend directly, and one Undo brings it back" {
  tab = open_at("cambra", "Early Romance")
  before = history(tab)
  tab.click("Delete arrangement")
  expect history(tab).join(" ")
    == "Latin → Catalan [kamera] 0–59% [kambera] 60–62% [b] appears [kambra] 63–100% [e] is hidden"
  tab.click("Delete arrangement")
  expect tab.has_text(css(".toast"), "A word needs at least two arrangements.")
  expect arrangements(tab) == "Latin, Catalan"
  tab.click("Undo")
  expect history(tab) == before and tab.is_disabled("Undo")
}

test "a step of a blend is pinned down as an arrangement, which is then shown" {
  tab = open_tab("/")
  tab.click(css(nose))
  tab.type("Blend", "70")
  add_named(tab, "Middle")
  expect arrangements(tab) == "Older, Middle, Newer" and times(tab) == "310–410 279–379 265–365"
  expect whereabouts(tab) == "Older → Middle 100%"
  expect history(tab).join(" ")
    == "Older → Middle [θunre] 0–96% [θundre] 97–100% [d] appears Middle → Newer [θundre] 0–100%"
  tab.click("Undo")
  expect arrangements(tab) == "Older, Newer" and tab.is_disabled("Undo")
}

test "an arrangement that's added at a stage's first step has that stage's spelling" {
  tab = open_at("otto", "Older")
  tab.click(css(".track-tip .clip"))
  tab.click(css(".stage", showing: "[otːo]"))
  expect whereabouts(tab) == "Older → Newer 73%"
  add_named(tab, "Middle")
  expect times(tab) == "330–450 249–450 220–450" and headline(tab) == "[okto] → [otːo] → [otːo]"
}

test "each side of a stage's edge keeps its own spelling" {
  tab = open_at("impar", "Older")
  for (step, lips, spelling) in [("73", "199–380", "impar"), ("72", "201–380", "inmpar")] {
    tab.click(css(".track-lips .clip"))
    tab.type("Blend", step)
    add_named(tab, "Middle")
    expect times(tab) == "280–380 {lips} 170–380"
    expect headline(tab) == "[inpar] → [{spelling}] → [impar]"
    tab.click("Undo")
  }
}

test "a later arrangement makes a change of its own, and outlasts a reload" {
  tab = open_at("vida", "Newer")
  before = history(tab).join(" ")
  add_named(tab, "Later")
  expect history(tab).join(" ") == "{before} Newer → Later [vida] 0–100%"
  expect tab.value("Blend") == "200"
  tab.click(css(".track-tip .clip"))
  for field in ["Later start", "Later end"] { enter(tab, field, "390") }

  for _ in 0..2 {
    expect history(tab).join(" ")
      == "{before} Newer → Later [vida] 0–70% [via] 71–79% [d] is lost [viaː] 80–100% [a] lengthens"
    tab.reload()
  }
}

test "a name that's taken, blank or too long is refused, with the reason" {
  tab = open_at("cambra", "Catalan")
  for opener in ["Add arrangement", "Rename arrangement"] {
    tab.click(opener)
    for (name, reason) in [
      (" Latin ", "This word already has an arrangement with that name."),
      (" ", "An arrangement needs a name."),
      ("abcdefghijklmnopqrstu", "A name can have at most 20 characters."),
    ] {
      tab.type("Name", name)
      expect refusal(tab) == ""
      tab.press("enter")
      expect tab.texts(css(".refusal")) == [reason]
    }

    tab.click("Cancel")
  }

  expect arrangements(tab) == "Latin, Early Romance, Catalan" and tab.is_disabled("Undo")
}

test "there's no seventh arrangement, and a shorter word that's opened from the sixth is at its end" {
  tab = open_at("cambra", "Catalan")
  for name in ["Fourth", "Fifth", "Sixth"] { add_named(tab, name) }
  tab.click("Add arrangement")
  expect tab.has_text(css(".toast"), "A word can have at most six arrangements.")
  expect tab.count(css("dialog")) == 0 and whereabouts(tab) == "Fifth → Sixth 100%"
  tab.click("bon")
  expect whereabouts(tab) == "Older → Newer 100%" and tab.value("Blend") == "100"
  expect stages(tab) == ["[bon] 0–11%", "[boõn] 12–62%", "[boõ] 63–70%", "[bõ] 71–100%"]
}

test "a new name shows everywhere, and is one step to undo" {
  tab = open_at("thunder", "Older")
  tab.click(css(nose))
  rename_to(tab, " Old English ")
  expect arrangements(tab) == "Old English, Newer" and whereabouts(tab) == "Old English → Newer 0%"
  expect tab.value("Old English start") == "310" and headline(tab) == "[θunre] → [θundre]"
  tab.click("Undo")
  expect arrangements(tab) == "Older, Newer" and tab.is_disabled("Undo")
}

test "nothing is renamed or deleted partway through a blend" {
  tab = open_at("cambra", "Latin")
  tab.type("Blend", "101")
  for button in ["Rename arrangement", "Delete arrangement"] { tab.click(button) }
  expect tab.count(css("dialog")) == 0 and tab.is_disabled("Undo")
  expect tab.count(css(".toast", showing: "Choose Early Romance or Catalan to")) == 2
}

test "asking for an arrangement pauses the change, and Escape adds none" {
  tab = open_tab("/")
  tab.click("Play the change")
  wait(1s)
  tab.click("Add arrangement")
  reached = whereabouts(tab)
  expect not reached.ends_with(" 0%") and not reached.ends_with(" 100%")
  wait(1s)
  expect tab.count(css("dialog")) == 1 and whereabouts(tab) == reached
  tab.press("escape")
  wait(1s)
  expect tab.count(css("dialog")) == 0 and whereabouts(tab) == reached
  expect arrangements(tab) == "Older, Newer" and tab.is_disabled("Undo")
}
