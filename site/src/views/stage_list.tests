import test_tabs { css, open_tab }
import ../helpers { enter, label, lay_out_word, lengths, move_nose, sounds, stages }

with test_tabs

test "the stages are listed with their ranges and their events" {
  tab = open_tab("/")
  tab.click("bon")
  expect tab.texts(css(".headline h2")) == ["[bon] → [bõ]"]
  expect tab.texts(css(".stage b")) == ["[bon]", "[boõn]", "[boõ]", "[bõ]"]
  expect tab.texts(css(".stage .range")) == ["0–11%", "12–62%", "63–70%", "71–100%"]
  expect tab.texts(css(".event")) == ["[õ] appears", "[n] merges into [õ]", "[o] merges into [õ]"]
}

test "a pause is described in words" {
  tab = open_tab("/")
  lay_out_word(tab, "spk")
  tab.click("Lips closed, 300 to 400 ms")
  for (field, ms) in [("Newer start", "350"), ("Newer end", "350")] { enter(tab, field, ms) }

  expect tab.texts(css(".stage b")) == ["[spk]", "[s p k]", "[s k]"]
  expect tab.texts(css(".event"))
    == ["a pause appears", "a pause appears", "[p] is lost", "a pause merges"]
}

test "choosing a stage blends to where it begins" {
  tab = open_tab("/")
  tab.click("impar")
  tab.click(css(".stages li:nth-child(2) button"))
  expect tab.value("Blend") == "28" and sounds(tab) == "i n m p a r"
  expect lengths(tab) == "100 79 30 100 160 90"
  expect tab.texts(css(".stage[aria-current=true] b")) == ["[inmpar]"]
}

test "the threshold moves the stages" {
  tab = open_tab("/")
  tab.type("Shortest sound", "45")
  expect tab.texts(css(".stage .range")) == ["0–99%", "100%"]
  tab.type("Shortest sound", "46")
  expect tab.texts(css(".stage .range")) == ["0–100%"]
  expect tab.has_text(css("main"), "No sound changes yet.")
}

test "the events and the hidden clips follow the threshold and the table too" {
  tab = open_tab("/")
  tab.click("impar")
  tab.type("Shortest sound", "50")
  tab.type("Row 1, Nasal", "M")

  // The lips close 1.1 ms earlier at each step, over an n that lasts 110 ms.
  expect stages(tab) == ["[inpar] 0–45%", "[inMpar] 46–54%", "[iMpar] 55–100%"]
  expect tab.texts(css(".event")) == ["[M] appears", "[n] is hidden"]
  tab.type("Blend", "54")
  expect tab.count(css(".unheard")) == 0
  tab.type("Blend", "55")
  expect label(tab, ".unheard") == "Tongue tip closed, 170 to 280 ms, hidden"

  // Once the tip's row is the higher, the lips can't cover the n.
  tab.click("Lower row 1")
  expect stages(tab) == ["[inpar] 0–100%"] and tab.count(css(".unheard")) == 0
}

test "a gesture with nothing over it is neither marked nor listed as hidden" {
  tab = open_tab("/")
  tab.click("vida")
  tab.type("Shortest sound", "60")
  tab.type("Blend", "41")
  expect stages(tab) == ["[vita] 0–40%", "[via] 41–59%", "[vida] 60–100%"]
  expect tab.texts(css(".event")) == ["[t] is lost", "[d] appears"]
  expect tab.count(css(".unheard")) == 0

  // Neither impar's tip nor its nose is heard here, but only the tip is covered.
  tab.click("impar")
  tab.type("Shortest sound", "100")
  tab.type("Blend", "10")
  expect tab.texts(css(".event")) == ["[n] is hidden", "[m] appears"]
  expect tab.texts(css(".unheard")) == ["closed · hidden"]
  expect label(tab, ".unheard") == "Tongue tip closed, 170 to 280 ms, hidden"
}

test "every stage shows without scrolling the list, however many there are" {
  tab = open_tab("/")
  for (start, end, count) in [(450, 520, 6), (500, 560, 8), (0, 50, 12)] {
    move_nose(tab, start, end)
    expect tab.count(css(".stage")) == count
    for width in [390, 1280] {
      tab.resize(width, 900)
      last = tab.bounding_box(css(".stages li:last-child"))
      for holder in [".stages", ".panel:has(.stages)"] {
        box = tab.bounding_box(css(holder))
        expect last.y + last.height <= box.y + box.height
      }
    }
  }
}
