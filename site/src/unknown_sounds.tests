// How the whole page treats the sounds that the table lacks. In thunder, the nose makes a nasal
// trill, whose cell is blank, and the e begins unheard behind the trill at 460 ms.
import test_tabs { css, open_tab }
import ./helpers { enter, headline, lengths, move_nose, refusal, sounds, stages }

with test_tabs

test "a blank cell is one sound, though neither side of a masked gesture's edge lasts" {
  tab = open_tab("/")
  move_nose(tab, 435, 485)
  expect headline(tab) == "[θunre] → [θud?e]"
  expect sounds(tab) == "θ u d ? e" and lengths(tab) == "110 120 120 50 130"
  expect tab.count(css(".unheard")) == 0 and tab.count(css(".brief")) == 2
  expect stages(tab)
    == ["[θunre] 0–7%", "[θudnre] 8–39%", "[θudn?re] 40–56%", "[θud?re] 57–80%", "[θud?e] 81–100%"]

  tab.type("Playhead", "450")
  expect tab.texts(css(".readout .hint")) == ["Unknown: it isn’t in the table."]

  // At the last step, the unknown sound's region runs from 435 to 485 ms.
  expect tab.texts(css(".map b")) == ["θ", "u", "n", "r", "e", "d", "?"]
  expect (tab.attribute(css(".map .unknown"), "points") else "").contains(" 62.14,101 69.29,101 ")
}

test "filling the blank cell keeps the lengths and the stages" {
  tab = open_tab("/")
  move_nose(tab, 435, 485)
  tab.type("Row 10, Nasal", "R")
  expect sounds(tab) == "θ u d R e" and lengths(tab) == "110 120 120 50 130"
  expect tab.count(css(".unheard")) == 0 and tab.count(css(".brief")) == 2
  expect stages(tab)
    == ["[θunre] 0–7%", "[θudnre] 8–39%", "[θudnRre] 40–56%", "[θudRre] 57–80%", "[θudRe] 81–100%"]
}

test "a blank cell is one sound, though both sides of a masked gesture's edge last" {
  tab = open_tab("/")
  move_nose(tab, 310, 500)
  expect sounds(tab) == "θ u n ? e" and lengths(tab) == "110 120 100 90 130"
  expect stages(tab) == ["[θunre] 0–33%", "[θun?re] 34–66%", "[θun?e] 67–100%"]
  expect tab.texts(css(".map b")) == ["θ", "u", "n", "r", "e", "?"]
}

test "a blank cell counts from exactly the threshold" {
  tab = open_tab("/")
  move_nose(tab, 445, 475)
  expect sounds(tab) == "θ u d r ? e" and lengths(tab) == "110 120 120 35 30 130"
  move_nose(tab, 446, 475)
  expect sounds(tab) == "θ u d r e"
}

test "blanking a cell keeps its sound's length and the stages" {
  tab = open_tab("/")
  tab.type("Row 2, Nasal", "")
  expect headline(tab) == "[θu?re] → [θu?dre]" and lengths(tab) == "110 95 75 45 90 130"
  expect stages(tab) == ["[θu?re] 0–66%", "[θu?dre] 67–100%"]
  tab.type("Shortest sound", "45")
  expect headline(tab) == "[θu?re] → [θu?dre]"
  expect stages(tab) == ["[θu?re] 0–99%", "[θu?dre] 100%"]
}

test "two blank cells are two sounds" {
  tab = open_tab("/")
  tab.type("Row 2, Nasal", "")
  tab.type("Row 2, Voiced", "")
  expect sounds(tab) == "θ u ? ? r e" and lengths(tab) == "110 95 75 45 90 130"
}

test "a row for the playhead has blank cells of its own" {
  tab = open_tab("/")
  move_nose(tab, 310, 500)
  tab.type("Playhead", "480")
  tab.click("Add a row for the playhead")
  expect sounds(tab) == "θ u n ? ? e" and lengths(tab) == "110 120 100 50 40 130"
}

test "where no row fits, each combination is its own sound" {
  tab = open_tab("/")
  tab.click("Delete row 2")
  expect sounds(tab) == "θ u ũ ? ? r e" and lengths(tab) == "110 95 65 35 45 90 130"
}

test "a blank cell is one sound when a masked vowel ends inside it" {
  tab = open_tab("/")
  tab.click("film")
  move_nose(tab, 300, 590)
  expect sounds(tab) == "f i ? ə̃ m" and lengths(tab) == "100 110 100 60 130"
  expect stages(tab) == ["[film] 0–29%", "[fil?m] 30–49%", "[fil?ə̃m] 50–70%", "[fi?ə̃m] 71–100%"]
}

test "a stage begins where one unknown sound takes the place of another" {
  tab = open_tab("/")
  tab.click("impar")
  tab.type("Shortest sound", "55")
  tab.click("Lips closed, 170 to 380 ms")
  enter(tab, "Newer start", "169")

  // The lips close 1.11 ms earlier at each step, so at 50% they cover 55.5 ms of the n's 110.
  expect stages(tab) == ["[inpar] 0–49%", "[impar] 50–100%"]
  tab.type("Row 1, Nasal", "")
  tab.type("Row 2, Nasal", "")
  expect stages(tab) == ["[i?par] 0–49%", "[i?par] 50–100%"]
  expect tab.texts(css(".event")) == ["[?] is hidden", "[?] appears"]
}

test "an unknown stretch that's too brief to correct can still be added to the table" {
  tab = open_tab("/")
  expect tab.is_visible("Correct the symbol")
  move_nose(tab, 446, 475)
  tab.type("Playhead", "460")
  expect sounds(tab) == "θ u d r e"
  expect tab.texts(css(".readout .hint"))
    == ["At 29 ms, this is too brief to count.", "Unknown: it isn’t in the table."]
  expect tab.is_visible("Add to the table") and not tab.is_visible("Correct the symbol")
  enter(tab, "Symbol for this sound", "r r")
  expect refusal(tab) == "A symbol can’t hold a space, which stands for a pause."
  tab.type("Symbol for this sound", "R")
  expect refusal(tab) == ""
  tab.click("Add to the table")
  expect tab.value("Row 10, Nasal") == "R" and sounds(tab) == "θ u d r e"
  tab.type("Shortest sound", "29")
  expect sounds(tab) == "θ u d r R e" and lengths(tab) == "110 120 120 36 29 130"
}
