// The game that's being played, and the clock that moves it on. presses.stet decides what counts as
// a press, and when a door has to wait for one.
import ./carol { Carol, Number, compose, highest_number }
import ./cues
import ./links
import ./music { ticks_per_beat }
import ./preferences
import ./presses
import ./rendition { Step, render }
import ./singers { Caroler }
import ./speaker { Speaker }
import ./verdict { Verdict, judge }
import ./walk { Walk }

pub type Motion = waiting | walking | paused

pub var song = compose(links.named_carol() else random_number())
pub var walk = Walk()
pub var motion = Motion.waiting
pub var attempt = 1
var is_offbeat = false

// Whether this carol stands in for one that the link didn't name, and has yet to be started.
pub var is_link_damaged = links.is_damaged()

// If the choir is walking, changing this starts a beat at once.
var interruptions = 0

// Whether the game has cut the sound off since the last beat was played. The browser can too, which
// only the speaker knows.
var was_cut_off = false

pub live is_walking = @motion == :walking and @walk.stage != :finished
pub live is_at_door = @is_walking and @walk.stage == :doorstep

pub live beat_length = Duration.from_ms(
  if @walk.stage == :doorstep { preferences.pace.doorstep_ms } else { preferences.pace.walking_ms }
)

// These two are apart from the walk so that the verses aren't arranged again on every beat.
live indoors = @walk.indoors
live verse_number = @walk.verse

// Each verse so far, and the one in progress, as it's sung.
pub live renditions = List.filled_by(@verse_number + 1, verse => {
  render(
    @song.verses[verse],
    @song.choir(Caroler.all.filter(who => not @indoors[..verse].has(who))),
  )
})

pub live steps = @renditions[@verse_number]

// How far into its verse the song is, or none between verses.
pub live tick: Int? = if @walk.stage == :singing and @motion != :waiting {
  @walk.beat * ticks_per_beat + if @is_offbeat { 1 } else { 0 }
} else {
  none
}

pub live sounding: Step? = if @tick is some(now) {
  @steps.first_where(step => step.note.sounds_at(now))
} else {
  none
}

// How the walk went, once it's over. The ending's stars and the tree's both come from this.
pub live verdict: Verdict? = if @walk.stage == :finished { judge(@song, @indoors) } else { none }

fn random_number() -> Number { 1 + Random.below(highest_number) }

fn hush() {
  Speaker.hush()
  @was_cut_off = true
}

// Whatever the player does to end a beat early goes through here.
fn interrupt() {
  hush()
  presses.stop_waiting()
  @interruptions += 1
}

pub fn start_over() {
  interrupt()
  @walk = Walk()
  @motion = :waiting
  @attempt += 1
}

pub fn compose_another() {
  @song = compose(random_number())
  @is_link_damaged = false
  start_over()
}

pub fn walk_on() {
  Speaker.wake()
  @motion = :walking
  @is_link_damaged = false
}

pub fn pause() {
  if not @is_walking { return }
  interrupt()
  @motion = :paused
}

pub fn send_holder_in() {
  if not @is_at_door { return }
  interrupt()
  @walk.press()
}

// Skips the rest of the verse. It counts just as if it had been sung.
pub fn hurry() {
  if not @is_walking or @walk.stage != :singing { return }
  interrupt()
  while @walk.stage == :singing { @walk.advance() }
}

task keep_time {
  run while @motion == :walking
  restart on @interruptions

  // Each wait is until a deadline, so that timers that run late don't drag the tempo.
  var due = Clock.monotonic()
  play_beat()

  // The holder hums at once, but their beat is only counted from when a click can send them in.
  if presses.is_settling {
    await presses.wait_until_settled()
    due = Clock.monotonic()
  }

  while @walk.stage != :finished {
    due = await count_beat(allow_for_stall(due))
    @walk.advance()
    play_beat()
  }
}

fn play_beat() {
  if preferences.is_muted { return }
  length = if presses.is_settling { presses.settling_time + @beat_length } else { @beat_length }
  if Speaker.was_cut_off() { @was_cut_off = true }
  Speaker.play(cues.on_beat(@song, @walk, @steps, was_cut_off: @was_cut_off), length)
  @was_cut_off = false
}

// After a stall the beat is counted from now, so that the next holder still gets a whole one.
fn allow_for_stall(start: MonotonicTime) -> MonotonicTime {
  now = Clock.monotonic()
  if now - start > 100ms { now } else { start }
}

// Waits out both halves of a beat, and returns the time that the next one is due.
fn count_beat(start: MonotonicTime) -> MonotonicTime {
  half_beat = @beat_length / 2
  @is_offbeat = false
  halfway = await wait_until(start + half_beat)
  @is_offbeat = true
  await wait_until(halfway + half_beat)
}

// Time stands still under a finger, so this returns the deadline as fingers have put it back.
fn wait_until(deadline: MonotonicTime) -> MonotonicTime {
  var due = deadline
  loop {
    await race(() => await sleep(due - Clock.monotonic()), () => { await until presses.is_touched })
    if not presses.is_touched { return due }
    time_left = due - Clock.monotonic()
    await until not presses.is_touched
    due = Clock.monotonic() + time_left
  }
}

task name_carol_in_address {
  restart on @song.number

  links.put_in_address(@song.number)
}

task hush_when_muted {
  run while preferences.is_muted

  hush()
}

// Nobody should be sent home while the player is looking at another tab.
task pause_when_hidden {
  loop {
    await Window.wait_for(["visibilitychange"])
    if not Window.is_visible() { pause() }
  }
}
