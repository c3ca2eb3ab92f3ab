import test_tabs { BrowserTab, css, wait }
import ./listening { voices_played }
import ./playing { QuietSpeaker, best_way_home, finish, outside, send_in, start }
import ./score { Route }
import ./speaker { Speaker }

with test_tabs, Speaker = QuietSpeaker {}

fn earned(tab: BrowserTab) -> List<Text> { tab.texts(css(".earned strong")) }

test "the best way home earns every star, and lights the whole tree" {
  tab = finish(best_way_home)
  expect tab.is_visible("Tom brings it home. No walk could have gone better.")
  expect tab.texts(css(".ending .figure"))
    == ["28 of 28 notes", "224 of 224 notes", "166 full chords; the best walk has 166"]
  expect earned(tab).size == 3 and tab.count(css(".candle.lit")) == 29
  expect tab.count(css("details")) == 0
  expect tab.texts(css(".fate")) == List<Text>.filled(8, "whole")
}

test "a whole tune with thinner chords earns two stars" {
  tab = finish(["Edie", "Hugh", "Maud", "Pip", "Bram", "Otto", "Nell"])
  expect tab.is_visible("Tom brings it home, and not a note was dropped.")
  expect earned(tab) == ["The solo", "The whole tune"]
}

test "the third star goes to the walk whose singers can complete the most chords" {
  thinner = finish(["Otto", "Hugh", "Maud", "Edie", "Bram", "Tom", "Nell"], carol: 63_954)
  expect thinner.texts(css(".ending .figure"))[2] == "165 full chords; the best walk has 168"
  expect earned(thinner) == ["The solo", "The whole tune"]
  thinner.close()

  fullest = finish(["Otto", "Hugh", "Maud", "Nell", "Bram", "Tom", "Edie"], carol: 63_954)
  expect fullest.texts(css(".ending .figure"))[2] == "168 full chords; the best walk has 168"
  expect earned(fullest).size == 3
}

test "a phrase moved on the way leaves only the solo's star" {
  tab = finish(["Hugh", "Maud", "Nell", "Bram", "Pip", "Otto", "Edie"])
  expect tab.is_visible("Tom finishes the tune alone.") and earned(tab) == ["The solo"]
  expect tab.texts(css(".ending .figure"))[..2] == ["28 of 28 notes", "224 of 224 notes, 3 moved"]

  // The tree's star goes with the solo's.
  expect tab.count(css(".candle.lit path")) == 1
}

test "a walk that reaches the target by moving a phrase is told why it has no star for it" {
  tab = finish(["Pip", "Hugh", "Maud", "Nell", "Bram", "Otto", "Edie"])
  expect tab.is_visible("Tom finishes the tune alone.") and earned(tab) == ["The solo"]
  expect tab.texts(css(".ending .figure"))
    == ["28 of 28 notes", "224 of 224 notes, 11 moved", "166 full chords, but not as written"]
  expect tab.texts(css(".fate")) == ["whole", "11 moved"] + List<Text>.filled(6, "whole")
}

test "a walk that passes the target by moving phrases shows its own count" {
  best = Route { tally: Tally { full_chords: 166 } }
  total = Tally { moved: 7, full_chords: 168 }
  expect chords_sung(Verdict { soloist: :tom, notes: 224, solo: Tally {}, total, best })
    == "168 full chords, but not as written"
}

test "a solo that's all sung, but in another octave, finishes the tune and earns nothing" {
  tab = finish(["Bram", "Otto", "Hugh", "Tom", "Maud", "Edie", "Nell"], carol: 5)
  expect tab.is_visible("Pip finishes the tune, but not as written.") and earned(tab).is_empty()
  expect tab.texts(css(".ending .figure")) == [
    "28 of 28 notes, 28 moved",
    "224 of 224 notes, 141 moved",
    "159 full chords; the best walk has 168",
  ]

  // Every candle is lit, but not the star on top of the tree.
  expect tab.count(css(".candle.lit")) == 28 and tab.count(css(".candle.lit path")) == 0
}

test "a solo that's moved and still loses notes isn't carried" {
  tab = finish(["Tom", "Hugh", "Maud", "Otto", "Edie", "Nell", "Bram"])
  expect tab.is_visible("Pip can’t carry the last verse alone.") and earned(tab).is_empty()
  expect tab.texts(css(".ending .figure")) == [
    "24 of 28 notes, 24 moved",
    "210 of 224 notes, 105 moved",
    "158 full chords; the best walk has 166",
  ]
}

test "the wrong soloist earns nothing, and can be shown a better way" {
  // Edie's lowest note is 62, and only fourteen of the solo's are that high. She gains three by
  // singing five of the first phrase an octave up.
  tab = finish(["Hugh", "Maud", "Nell", "Pip", "Bram", "Otto", "Tom"])
  expect tab.is_visible("Edie can’t carry the last verse alone.") and earned(tab).is_empty()
  expect tab.texts(css(".ending .figure"))[..2]
    == ["17 of 28 notes, 5 moved", "213 of 224 notes, 5 moved"]
  expect tab.count(css(".candle.lit")) == 17
  tab.click("Show a best way home")
  expect tab.is_visible(
    "Send in Hugh, then Maud, then Nell, then Pip, then Bram, then Otto, then Edie."
  )
}

test "the count of full chords is the number that were heard" {
  tab = start()
  wait(5m)
  var heard = Map<(Int, Bool), Set<Int>>()
  for voice in voices_played() {
    heard.get_or_insert((voice.beat, voice.delay > 0.0), Set<Int>()).add(voice.tone.pitch % 12)
  }

  full = heard.count((_, tones) => tones.size == 3)
  expect full == 165
  expect tab.texts(css(".ending .figure"))
    == ["24 of 28 notes", "216 of 224 notes, 35 moved", "165 full chords; the best walk has 166"]
}

test "a walk that's left alone comes to an end, and can be walked again" {
  tab = start()
  wait(5m)
  expect tab.count(css(".cottage.lit")) == 7 and tab.count(css(".caroler")) == 1
  tab.click("Walk it again")
  expect tab.is_visible("The Holly Bridge Carol, no. 9") and tab.count(css(".lit")) == 0
  tab.press("enter")
  send_in(tab, ["Otto"])
  expect outside(tab) == "Bram Hugh Tom Maud Edie Nell Pip"
}
