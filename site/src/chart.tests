import test_tabs { BrowserTab, css, open_tab, wait }
import ./carol { Carol, Number, compose }
import ./helpers { fates_of_every_choir, lost_and_moved }
import ./playing { QuietSpeaker, best_way_home, send_in, start }
import ./singers { Caroler }
import ./speaker { Speaker }

with test_tabs, Speaker = QuietSpeaker {}

// What the verses say before the start, if only this one is out of reach.
fn fates_with(verse: Int, fate: Str) -> List<Text> {
  List.filled_by(8, at => if at == verse { fate } else if at == 0 { "whole" } else { "in reach" })
}

fn advice(tab: BrowserTab) -> Text { tab.texts(css(".summary")).join("") }

fn place(tab: BrowserTab, selector: Str) -> List<Text> {
  ["x", "y", "height"].map(name => tab.attribute(css(selector), name) else "")
}

test "the chart gives each singer's range and breath, and each verse's longest phrase" {
  tab = open_tab("/?carol=9")
  expect tab.texts(css(".range .foot")).join(" ") == "3 10 7 12 9 8 6 4"
  expect tab.texts(css(".range:first-child .span span")) == ["F3", "A♭2"]
  expect tab.texts(css(".phrase")).join(" ") == "8 12 12 8 8 12 8 12"
  expect tab.texts(css(".verse .title"))[6..] == ["2 voices", "Solo"]
}

test "a singer's bar lines up with their band across the verses" {
  tab = open_tab("/?carol=9")
  tab.resize(1280, 800)
  tab.hover(css(".range:nth-child(4)"))
  expect place(tab, ".verse:last-child .band") == ["", "16", "14"]
  bar = tab.bounding_box(css(".tried .span"))
  band = tab.bounding_box(css(".verse:last-child .band"))
  expect (bar.y - band.y).abs() < 1.0 and (bar.height - band.height).abs() < 1.0
}

test "pointing at a singer shows what would be lost or moved without them" {
  tab = open_tab("/?carol=9")
  tab.hover("Tom, G3 to A♭4, 12 beats of breath")
  expect advice(tab) == "Without Tom, at least 3 notes would be lost."
  expect tab.texts(css(".fate")) == fates_with(7, "3 lost, 25 moved")
  expect tab.count(css(".verse:last-child .lost")) == 3

  tab.hover("Bram, A♭2 to F3, 3 beats of breath")
  expect advice(tab) == "Without Bram, at least 1 verse couldn’t be sung as written."
  expect tab.texts(css(".fate")) == fates_with(4, "3 moved")

  tab.hover("Pip, A♭4 to A♭5, 4 beats of breath")
  expect advice(tab) == "Without Pip, at least 1 verse couldn’t be sung as written."
  expect tab.texts(css(".fate")) == fates_with(1, "11 moved")

  tab.hover(css("h1"))
  expect tab.count(css(".roll .lost, .roll .stem")) == 0 and tab.count(css(".band")) == 0
}

test "a note that would move is drawn where it would be sung, on a stem from where it's written" {
  tab = open_tab("/?carol=9")
  tab.hover("Pip, A♭4 to A♭5, 4 beats of breath")
  expect [".moved", ".written", ".stem"].map(it => tab.count(css(".roll {it}"))) == [11, 11, 11]
  expect tab.count(css(".verse:nth-child(2) .ahead")) == 17

  // The phrase begins on 79, and the top row is 84.
  expect place(tab, `.written[x="32"]`) == ["32", "5", "1"]
  expect place(tab, `.moved[x="32"]`) == ["32", "17", "1"]
  expect tab.count(css(`.stem[d="M 32.9 5.5 v 12"]`)) == 1
}

test "so is a note that was moved, and one that's lost from its phrase stays where it's written" {
  tab = start()
  send_in(tab, ["Tom", "Hugh", "Maud", "Otto", "Edie", "Nell", "Bram"])
  expect List.filled_by(8, at => tab.count(css(".verse:nth-child({at + 1}) .stem")))
    == [0, 0, 0, 21, 28, 27, 5, 24]

  // The solo begins on 63, and drops to 55.
  expect place(tab, `.verse:last-child .written[x="0"]`) == ["0", "21", "1"]
  expect place(tab, `.verse:last-child .melody[x="0"]`) == ["0", "9", "1"]
  expect place(tab, `.verse:last-child .lost[x="8"]`) == ["8", "29", "1"]
}

test "both counts fit under their verse, on a small phone and wherever the verses are narrow" {
  set_time_limit(120s)
  tab = start(1)
  send_in(tab, ["Otto", "Hugh", "Tom", "Maud", "Edie", "Pip", "Nell"])
  expect tab.texts(css(".fate"))[6..] == ["2 lost, 26 moved", "11 lost, 17 moved"]
  for width in [340, 390, 740, 1130] {
    tab.resize(width, 800)
    expect not tab.overflows_horizontally(css("html"))
    for verse in 1..=8 {
      card = ".verse:nth-child({verse})"
      expect not tab.overflows_horizontally(css("{card} .foot"))
      expect not tab.overflows_horizontally(css("{card} .phrase"))
    }
  }
}

test "a tap tries a singer out too" {
  tab = open_tab("/?carol=9")
  tab.tap(css(".range:nth-child(8)"))
  expect advice(tab) == "Without Pip, at least 1 verse couldn’t be sung as written."
}

test "at a door the chart follows the lantern, wherever the pointer is" {
  tab = start()
  tab.click("Hurry on")
  tab.hover(css(".range:nth-child(4)"))
  expect advice(tab) == "Without Bram, at least 1 verse couldn’t be sung as written."
  wait(1.7s)
  expect advice(tab) == "Without Hugh, each verse ahead is still in reach."
}

test "in a pause at a door, the pointer comes before the lantern" {
  tab = start()
  tab.click("Hurry on")
  tab.press("p")
  expect advice(tab) == "Without Bram, at least 1 verse couldn’t be sung as written."
  tab.hover("Tom, G3 to A♭4, 12 beats of breath")
  expect advice(tab) == "Without Tom, at least 3 notes would be lost."
  tab.press("p")
  expect advice(tab) == "Without Bram, at least 1 verse couldn’t be sung as written."
}

test "while the choir says goodnight, nobody else can leave before the next verse" {
  tab = start()
  tab.click("Hurry on")
  wait(1.7s)
  tab.click("Send Hugh in")
  tab.hover(css(".range:nth-child(8)"))
  expect tab.texts(css(".fate"))[1] == "in reach"
  expect tab.is_disabled(css(".range:nth-child(3)"))
}

test "a verse that's been sung keeps its lost and moved notes, whoever leaves later" {
  tab = start()
  send_in(tab, ["Tom", "Hugh", "Maud", "Otto", "Edie", "Nell", "Bram"])
  expect tab.texts(css(".fate"))[3..]
    == ["21 moved", "28 moved", "1 lost, 27 moved", "9 lost, 5 moved", "4 lost, 24 moved"]
  expect place(tab, ".verse:nth-child(6) .lost") == ["44", "33", "1"]
  expect tab.count(css(".verse:nth-child(6) .melody")) == 27
}

test "once a needed singer is indoors, the loss shows without pointing" {
  tab = start()
  send_in(tab, ["Bram"])
  expect advice(tab) == "From here, at least 1 verse can’t be sung as written."
  send_in(tab, ["Tom"])
  expect advice(tab) == "From here, at least 3 notes will be lost."
}

test "the chart counts the verses that would only be moved" {
  tab = start()
  send_in(tab, ["Pip", "Nell"])
  expect tab.texts(css(".fate"))[1..4] == ["11 moved", "25 moved", "7 moved"]
  expect advice(tab) == "From here, at least 1 verse can’t be sung as written."
  tab.hover("Bram, A♭2 to F3, 3 beats of breath")
  expect advice(tab) == "Without Bram, at least 2 verses couldn’t be sung as written."
}

test "a singer who was tried out is forgotten when the walk starts over" {
  tab = start()
  tab.focus(css(".range:nth-child(1)"))
  tab.press("h")
  tab.press("space")
  tab.click("Start over")
  expect tab.count(css(".band")) == 0
}

test "a roll marks each breath, and draws the harmony at its own pitch" {
  tab = open_tab("/?carol=9")

  // The solo's first phrase is eight beats long, which is sixteen ticks.
  expect tab.count(css(".verse:last-child .breath")) == 3
  expect tab.attribute(css(".verse:last-child .breath:first-of-type"), "d") == "M 16 0 V 42"

  // The carol opens on 75 over C minor, and Bram takes the root, 48.
  expect place(tab, `.verse:first-child .melody[x="0"]`) == ["0", "9", "1"]
  expect place(tab, `.verse:first-child .harmony[x="0"][fill="#6f9bff"]`) == ["0", "36", "1"]
}

// What the verse should say for its best choir, which is `if_none` if they sing it as written.
fn best_fate(song: Carol, verse: Int, available: [Caroler], if_none: Str) -> Text {
  least = fates_of_every_choir(song, verse, available).map(it => lost_and_moved(it)).min()
  match least else panic("there are enough for a choir") {
    (0, 0) => if_none
    (lost, 0) => "{lost} lost"
    (0, moved) => "{moved} moved"
    (lost, moved) => "{lost} lost, {moved} moved"
  }
}

test "at every door, the chart has what was lost or moved, and the least that would be" {
  set_time_limit(120s)
  (number, order): (Number, List<Str>) = each(
    (2, ["Hugh", "Nell", "Otto", "Pip", "Maud", "Tom", "Edie"]),
    (77, ["Hugh", "Nell", "Otto", "Pip", "Maud", "Tom", "Edie"]),
    (4096, ["Otto", "Maud", "Nell", "Hugh", "Edie", "Bram", "Pip"]),
  )
  song = compose(number)
  tab = start(number)
  var still_out = Caroler.all.list(), sung = List<Text>()
  for door, name in order {
    sung.push(best_fate(song, door, still_out, "whole"))
    still_out.retain(who => who.title != name)
    ahead = List.filled_by(7 - door, at => best_fate(song, door + 1 + at, still_out, "in reach"))
    send_in(tab, [name], at_door: () => { expect tab.texts(css(".fate")) == sung + ahead })
  }
}

test "once the last door is behind, the chart doesn't offer to try anyone out" {
  tab = start()
  send_in(tab, best_way_home[..6])
  send_in(tab, ["Edie"], at_goodnight: () => { expect advice(tab) == "There are no more doors." })
}

// If the chart says to point at a singer, then pointing at any who's still out has to answer.
fn try_the_offer(tab: BrowserTab) {
  tab.hover(css("h1"))
  if not advice(tab).contains("Point at a singer") { return }
  for name in tab.texts(css(".range:enabled .title")) {
    tab.hover(css(".range[aria-label^='{name},']"))
    expect advice(tab).starts_with("Without {name}, ")
  }
}

test "at every stage of a walk, the chart offers only what it can do" {
  set_time_limit(120s)
  tab = start()
  expect advice(tab).contains("Point at a singer")
  for name in best_way_home {
    try_the_offer(tab)
    send_in(tab, [name], at_door: () => try_the_offer(tab), at_goodnight: () => try_the_offer(tab))
  }

  try_the_offer(tab)
  tab.click("Hurry on")
  try_the_offer(tab)
}
