import test_tabs { BrowserTab, css, wait }
import ./playing { QuietSpeaker, start }
import ./speaker { Speaker }

with test_tabs, Speaker = QuietSpeaker {}

// Times are in milliseconds, and are known to within one step of the test's clock.
const step = 30

// Works out what's heard from the calls to the speaker. `played_at` has the time of each beat.
data Ear { now: Int = 0, played_at: List<Int> = [] }

// A note that a singer holds. Their mouth may stay open through the breath after it.
data Held { name: Text, from: F64, to: F64, shut_by: F64 }

fn Ear.catch_up(edit self) {
  while @played_at.size < Speaker.play.calls.size { @played_at.push(@now) }
}

fn Ear.listen(edit self, steps: Int) {
  for _ in 0..steps {
    wait(Duration.from_ms(step))
    @now += step
    @catch_up()
  }
}

fn last_hush() -> Int { Speaker.hush.calls.last()?.start_index else -1 }

fn is_hushed() -> Bool {
  Speaker.play.calls.all(call => call.start_index < last_hush())
}

fn Ear.notes(self) -> List<Held> {
  var notes = List<Held>()
  for number, call in Speaker.play.calls {
    if call.start_index < last_hush() { continue }
    beat = F64(call.args.beat.ms())
    for cue in call.args.cues {
      :voice(tone) = cue.sound else continue
      from = F64(@played_at[number]) + cue.delay * beat
      to = from + tone.beats * beat
      notes.push(Held { name: tone.who.title, from, to, shut_by: to + 0.45 * beat })
    }
  }

  notes
}

fn Ear.compare(self, tab: BrowserTab, is_muted: Bool) {
  drawn = tab.texts(css(".caroler:has(.melody) .name, .caroler:has(.harmony) .name"))
  (notes, now, slack) = (@notes(), F64(@now), F64(step))
  heard = notes.filter(it => it.from <= now < it.to - slack).map(it => it.name)
  expect heard.filter(name => is_muted or not drawn.has(name)) == []
  expect Set.of(heard).size == heard.size

  // After a mute, the sound comes back with the next beat.
  if is_hushed() { return }
  open = notes.filter(it => it.from - slack <= now <= it.shut_by + 1.0).map(it => it.name)
  expect drawn.filter(name => not open.has(name)) == []
}

type Looks = Int where 1 <= it <= 6
type Move = press | pause | hurry | mute | watch(Looks)

test "whoever is heard is drawn singing, and whoever is drawn singing is heard" (
  moves: [Move; 12],
) {
  set_time_limit(120s)
  tab = start()
  var ear = Ear {}, is_muted = false
  ear.catch_up()

  // This comes to the dotted note and the long one that end the first line.
  ear.listen(80)
  for move in moves {
    match move {
      :press => tab.press("space")
      :pause => tab.press("p")
      :hurry => tab.press("h")
      :mute => {
        tab.press("m")
        is_muted = not is_muted
      }
      :watch(looks) => for _ in 0..looks {
        ear.listen(7)
        ear.compare(tab, is_muted)
      }
    }

    ear.catch_up()
    ear.compare(tab, is_muted)
  }
}
