import test_tabs { BrowserTab, css, wait }
import ./listening { is_all_cut_off, voices_played }
import ./playing { QuietSpeaker, start }
import ./speaker { Speaker }

with test_tabs, Speaker = QuietSpeaker {}

// Times are in milliseconds, and are known to within one step of the test's clock.
const step = 30

// Works out what's heard from the calls to the speaker. `played_at` has the time of each beat.
data Ear { now: Int = 0, played_at: List<Int> = [] }

// A note that a singer holds. Their mouth may stay open through the breath after it.
data Held { name: Text, from: F64, to: F64, shut_by: F64 }

fn Ear.catch_up(edit self) {
  while @played_at.size < Speaker.play.calls.size { @played_at.push(@now) }
}

fn Ear.listen(edit self, steps: Int) {
  for _ in 0..steps {
    wait(Duration.from_ms(step))
    @now += step
    @catch_up()
  }
}

fn Ear.notes(self) -> List<Held> {
  voices_played().filter(voice => not voice.is_cut_off).map(voice => {
    beat = F64(voice.beat_length.ms())
    from = F64(@played_at[voice.beat]) + voice.delay * beat
    to = from + voice.tone.beats * beat
    Held { name: voice.tone.who.title, from, to, shut_by: to + 0.45 * beat }
  })
}

fn Ear.compare(self, tab: BrowserTab, is_muted: Bool) {
  drawn = tab.texts(css(".caroler:has(.melody) .name, .caroler:has(.harmony) .name"))
  (notes, now, slack) = (@notes(), F64(@now), F64(step))
  heard = notes.filter(it => it.from <= now < it.to - slack).map(it => it.name)
  expect heard.filter(name => is_muted or not drawn.has(name)) == []
  expect Set.of(heard).size == heard.size

  // After a mute, the sound comes back with the next beat.
  if is_all_cut_off() { return }
  open = notes.filter(it => it.from - slack <= now <= it.shut_by + 1.0).map(it => it.name)
  expect drawn.filter(name => not open.has(name)) == []
}

type Looks = Int where 1 <= it <= 6
type Move = press | pause | hurry | mute | watch(Looks)

test "whoever is heard is drawn singing, and whoever is drawn singing is heard" (
  moves: [Move; 12],
) {
  set_time_limit(120s)
  tab = start()
  var ear = Ear {}, is_muted = false
  ear.catch_up()

  // This comes to the dotted note and the long one that end the first line.
  ear.listen(80)
  for move in moves {
    match move {
      :press => tab.press("space")
      :pause => tab.press("p")
      :hurry => tab.press("h")
      :mute => {
        tab.press("m")
        is_muted = not is_muted
      }
      :watch(looks) => for _ in 0..looks {
        ear.listen(7)
        ear.compare(tab, is_muted)
      }
    }

    ear.catch_up()
    ear.compare(tab, is_muted)
  }
}
