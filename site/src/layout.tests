// Nothing is cut off, in any window that's at least 320 wide and 390 high.
import test_tabs { BoundingBox, BrowserTab, css, open_blank_tab, open_tab, wait }
import ./playing { QuietSpeaker, best_way_home, send_in }
import ./speaker { Speaker }

with test_tabs, Speaker = QuietSpeaker {}

fn open_carol(number: Int, has_touch_screen: Bool = false) -> BrowserTab {
  tab = open_blank_tab()
  if has_touch_screen { tab.add_touch_screen() }

  // The lane is then in its place at once.
  tab.set_reduced_motion(true)
  tab.visit("/?carol={number}")
  tab
}

fn win(tab: BrowserTab) {
  send_in(tab, best_way_home)
  tab.click("Hurry on")
}

fn holds(outer: BoundingBox, inner: BoundingBox) -> Bool {
  outer.x <= inner.x
    and inner.x + inner.width <= outer.x + outer.width
    and outer.y <= inner.y
    and inner.y + inner.height <= outer.y + outer.height
}

// Of the star, the 28 candles, the soloist and their name, how many are whole in the picture.
fn parts_in_picture(tab: BrowserTab) -> Int {
  picture = tab.bounding_box(css(".scene"))
  parts = tab.bounding_boxes(css(".candle > :last-child, .caroler .figure, .caroler .tag"))
  parts.count(part => holds(picture, part))
}

fn fits_across(tab: BrowserTab) -> Bool {
  page = tab.bounding_box(css("html"))
  buttons = tab.bounding_boxes(css(".toolbar button"))
  not tab.overflows_horizontally(css("html"))
    and not tab.overflows_horizontally(css(".toolbar button"))
    and buttons.count(button => holds(page, button)) == 7
}

test "the ending's picture holds the star, every candle and the soloist" {
  tab = open_carol(9)
  tab.click("Start singing")
  win(tab)
  for (width, height) in [(1366, 650), (1280, 600), (844, 390), (320, 568)] {
    tab.resize(width, height)
    expect (width, parts_in_picture(tab)) == (width, 31)
  }

  tab.resize(1366, 650)
  expect tab.bounding_box(css("main")).height <= 650.0
}

test "the page fits a small phone, and the whole choir is in the picture" {
  tab = open_tab("/")
  tab.resize(340, 700)
  expect not tab.overflows_horizontally(css("html"))
  expect tab.bounding_box(css(".holder .tag")).x >= tab.bounding_box(css(".scene")).x
}

test "the smallest phone shows the whole toolbar, and doesn't scroll sideways" {
  tab = open_carol(9, has_touch_screen: each(false, true))
  tab.resize(320, 568)
  expect fits_across(tab)
  for label in ["Start singing", "Hurry on"] { tab.click(label) }
  expect fits_across(tab)
  for label in ["Start over", "Start singing"] { tab.click(label) }
  win(tab)
  expect fits_across(tab)
}

// A spread of widths, and those on each side of where the style sheets change the layout.
fn widths() -> List<Int> {
  List.filled_by(12, at => 320 + 10 * at * at)
    + [640, 641, 736, 737, 768, 769, 992, 993, 1120, 1121]
}

test "the ending's picture holds them in a window of any shape" {
  set_time_limit(120s)
  tab = open_carol(9)
  tab.click("Start singing")
  win(tab)
  for width in widths() {
    for height in [390, 700, 1200] {
      tab.resize(width, height)
      expect (width, height, parts_in_picture(tab)) == (width, height, 31)
    }
  }
}

fn try_every_width(tab: BrowserTab) {
  for width in widths() {
    tab.resize(width, 390)
    expect (width, fits_across(tab)) == (width, true)
  }
}

test "no screen is wider than its window" {
  set_time_limit(120s)
  tab = open_carol(9, has_touch_screen: each(false, true))
  try_every_width(tab)
  tab.click("Start singing")
  try_every_width(tab)

  // This way home gets the chart's longest words, and the ending's.
  send_in(tab, ["Tom", "Hugh", "Maud", "Otto", "Edie", "Nell"])
  tab.click("Hurry on")
  try_every_width(tab)
  tab.press("space")
  wait(3s)
  for label in ["Hurry on", "Show a best way home", "Copy a link to this one"] { tab.click(label) }
  try_every_width(tab)
  tab.click("How to play")
  try_every_width(tab)
}
