import test_tabs { css, open_tab }
import ./helpers { enter, headline, history, lay_out_word, lengths, nose, sounds, stages }

with test_tabs

test "the page opens on thunder, with its clips and the length of each sound" {
  tab = open_tab("/")
  expect sounds(tab) == "θ u n d r e"
  expect lengths(tab) == "110 95 75 45 90 130"
  expect tab.count(css(".clip")) == 8 and tab.count(css(".brief")) == 1
  expect tab.texts(css(".track-tip .clip")) == ["on teeth", "closed", "trilled"]
}

test "README.md's example runs as it's shown" {
  tab = open_tab("/")
  lay_out_word(tab, "amla")
  expect headline(tab) == "[amla] → [amla]"
  expect tab.texts(css(".arrangement[aria-pressed=true]")) == ["Newer"]
  tab.click(css(nose))
  expect tab.value("Newer end") == "350"
  enter(tab, "Newer end", "310")
  expect headline(tab) == "[amla] → [ambla]"
  expect history(tab).join(" ") == "Older → Newer [amla] 0–74% [ambla] 75–100% [b] appears"
}

test "the threshold decides which stretches are sounds, and is remembered" {
  tab = open_tab("/")
  tab.type("Shortest sound", "25")
  expect sounds(tab) == "θ u ũ n d r e" and tab.count(css(".brief")) == 0
  tab.type("Shortest sound", "46")
  tab.reload()
  expect sounds(tab) == "θ u n r e" and tab.count(css(".brief")) == 2
}

test "the shortest sound is 10 ms, at which a [psp] that slides far only loses its first p" {
  tab = open_tab("/")
  tab.press_in("Shortest sound", "home")
  expect tab.value("Shortest sound") == "10"
  lay_out_word(tab, "psp")
  for at, times in [[600, 610, 0, 9], [610, 620, 10, 20], [620, 630, 20, 30]] {
    tab.press_in(css("#clip-{at}"), "enter")
    for index, field in ["Older start", "Older end", "Newer start", "Newer end"] {
      enter(tab, field, "{times[index]}")
    }
  }

  expect stages(tab) == ["[psp] 0%", "[sp] 1–100%"]
  expect tab.texts(css(".event")) == ["[p] is lost"]
}

test "a gesture that's made but not heard is marked" {
  tab = open_tab("/")
  tab.click("impar")
  expect sounds(tab) == "i m p a r"
  expect tab.attribute(css(".unheard"), "aria-label") == "Tongue tip closed, 170 to 280 ms, hidden"
}

test "no run of random steps breaks the page" {
  set_time_limit(120s)
  tab = open_tab("/")
  tab.run_random_steps(40)
  expect tab.count(css(".stage")) > 0
}
