// Opening and sharing a link, and the notice of one that names no carol.
import test_tabs { BrowserTab, css, open_blank_tab, open_tab, role, wait }
import ./carol { Number, compose, highest_pitch }
import ./music { pitch_name }
import ./playing { QuietSpeaker, start }
import ./speaker { Speaker }

with test_tabs, Speaker = QuietSpeaker {}

// puzzles.tests runs as native code, and the page as JavaScript.
test "a link opens the carol that's pinned" {
  number: Number = each(1, 100, 31_416, 99_999)
  song = compose(number)
  tab = open_tab("/?carol={number}")
  expect tab.texts(css("hgroup p")) == ["{song.title}, no. {number}"]
  expect tab.texts(css(".range .span span"))
    == song.singers.flat_map(it => [pitch_name(it.highest), pitch_name(it.lowest)])
  expect tab.texts(css(".range .foot")) == song.singers.map(it => "{it.breath}")
  for at, verse in song.verses {
    card = ".verse:nth-child({at + 1})"
    points = verse.notes().map(note => "{note.start}.8,{highest_pitch - note.pitch}.5")
    expect tab.attribute(css("{card} .contour"), "points") == points.join(" ")
    for phrase in verse.phrases[1..] {
      expect tab.count(css("{card} .breath[d^='M {phrase.notes[0].start} ']")) == 1
    }
  }
}

test "the address always names the carol on the page" {
  set_time_limit(120s)
  tab = open_tab(each("/", "/?carol=9", "/?carol=0", "/?carol=100000", "/?carol=holly"))
  for step in ["Start singing", "New carol", "New carol", "Start singing", "Start over"] {
    expect is_in_the_address(tab)
    tab.click(step)
  }

  always(() => is_in_the_address(tab), () => tab.run_random_steps(20))
}

fn is_in_the_address(tab: BrowserTab) -> Bool {
  (_, number) = tab.texts(css("hgroup p")).join("").cut_text(", no. ")
  number is some(shown) and tab.address() == "/?carol={shown}"
}

test "a link, or a reload, brings back the same carol" {
  tab = start()
  wait(5m)
  tab.click("Copy a link to this one")
  link = tab.copied() else ""
  expect link.starts_with("http") and link.ends_with("/?carol=9")
  tab.click("Another carol")
  title = tab.texts(css("hgroup p"))
  expect title != ["The Holly Bridge Carol, no. 9"]
  tab.reload()
  expect tab.texts(css("hgroup p")) == title
}

test "a reload keeps the carol that was being studied before its walk" {
  tab = open_tab("/")
  title = tab.texts(css("hgroup p"))
  tab.reload()
  expect tab.texts(css("hgroup p")) == title
}

const words = "That link names no carol, so here’s a new one."

fn has_notice(tab: BrowserTab) -> Bool { tab.texts(role(:alert)).has(words) }

// The address has to agree with the title.
fn number_shown(tab: BrowserTab) -> Text {
  number = tab.texts(css("hgroup p"))[0].cut_text(", no. ").1 else panic("the title has no number")
  expect tab.address() == "/?carol={number}"
  number
}

test "a link that names no carol opens a new one, and says so" {
  value = each("9.", "9)", "0", "100000", "abc", "holly", "", "-99999999999999999999")
  tab = open_tab("/?carol={value}")
  expect has_notice(tab) and number_shown(tab) != "9"
  expect tab.is_visible("Start singing") and tab.count(css(".verse")) == 8
}

test "the notice stays until the singing starts, another carol is taken or the page is reloaded" {
  tab = open_tab("/?carol=9.")
  wait(1m)
  for label in ["Stride", "Mute", "How to play", "Close"] { tab.click(label) }
  expect has_notice(tab)
  match each("Start singing", "New carol", "p", "reload") {
    "reload" => tab.reload()
    "p" => tab.press("p")
    label => tab.click(label)
  }

  expect not has_notice(tab)
  if tab.is_enabled("Start over") { tab.click("Start over") }
  expect not has_notice(tab)
}

test "a link that names a carol has no notice" {
  (value, number) = each(("1", "1"), ("009", "9"), ("99999", "99999"))
  tab = open_tab("/?carol={value}")
  expect number_shown(tab) == number and not has_notice(tab)
}

test "nor has an address with no carol in it" {
  expect not has_notice(open_tab(each("/", "/?", "/?from=a-friend")))
}

// What a sentence, a mail program or a slip may leave on either side of a number.
const debris: List<Text> = [".", ")", ",", "-", "+", "%20", "%", "%E2%80%A6", "x", "e1", "=", "?"]

test "a link opens the carol that it names, or says that it couldn't" {
  set_time_limit(120s)
  digits = each("", "0", "9", "009", "99999", "100000", "18446744073709551625")
  tab = open_tab("/?from=a-friend&carol={digits}&to=you#top")
  if digits.to_int() is some(number) and 1 <= number <= 99_999 {
    expect tab.texts(css("hgroup p"))[0].ends_with(", no. {number}") and not has_notice(tab)
  } else {
    expect has_notice(tab)
  }

  for piece in debris {
    for value in [piece + digits, digits + piece] {
      tab.visit("/?carol={value}")
      expect (value, has_notice(tab)) == (value, true)
    }
  }
}

test "the notice shows without scrolling, and covers no button" {
  (width, height) = each((320, 390), (320, 568), (844, 390), (1366, 650))
  tab = open_blank_tab()
  tab.add_touch_screen()
  tab.resize(width, height)
  tab.visit("/?carol=9.")
  notice = tab.bounding_box(css("[role=alert]", text: words))
  expect notice.x >= 0.0 and notice.x + notice.width <= F64(width)
  expect notice.y >= 0.0 and notice.y + notice.height <= F64(height)
  expect not tab.bounding_boxes(css("button")).any(button => button.overlaps(notice))
}
