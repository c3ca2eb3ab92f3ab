// The game that's being played, and the clock that moves it on.
import ./carol { Carol, Number, compose, highest_number }
import ./cues
import ./links
import ./music { ticks_per_beat }
import ./preferences
import ./rendition { Step, render }
import ./singers { Caroler }
import ./speaker { Speaker }
import ./walk { Walk }

pub type Motion = waiting | walking | paused

// A second click within this time may be the other half of a double click.
const settling_time = 300ms

// A finger that moves more than this many pixels is swiping.
const tap_radius = 10.0

pub var song = compose(links.named_carol() else random_number())
pub var walk = Walk()
pub var motion = Motion.waiting
pub var attempt = 1
var is_offbeat = false

// Whether this carol stands in for one that the link didn't name, and has yet to be started.
pub var is_link_damaged = links.is_damaged()

// A press or a hurry cuts a beat short, and changing this starts the next one at once.
var interruptions = 0

// Whether the game has cut the sound off since the last beat was played. The browser can too, which
// only the speaker knows.
var was_cut_off = false

// Whether a click has only just ended a pause at a door.
var is_settling = false

// Where each finger went down on the big button, for as long as it may yet send the holder in.
var fingers = Map<Int, (F64, F64)>()
pub live is_touched = not @fingers.is_empty()

// A touch never outlasts the offer that it began on.
tested claim if @is_touched { @can_click_to_send }

pub live is_walking = @motion == :walking and @walk.stage != :finished
pub live is_at_door = @is_walking and @walk.stage == :doorstep
pub live can_click_to_send = @is_at_door and not @is_settling

pub live beat_length = Duration.from_ms(
  if @walk.stage == :doorstep { preferences.pace.doorstep_ms } else { preferences.pace.walking_ms }
)

// These two are apart from the walk so that the verses aren't arranged again on every beat.
live indoors = @walk.indoors
live verse_number = @walk.verse

// Each verse so far, and the one in progress, as it's sung.
pub live renditions = List.filled_by(@verse_number + 1, verse => {
  render(
    @song.verses[verse],
    @song.choir(Caroler.all.filter(who => not @indoors[..verse].has(who))),
  )
})

pub live steps = @renditions[@verse_number]

// How far into its verse the song is, or none between verses.
pub live tick: Int? = if @walk.stage == :singing and @motion != :waiting {
  @walk.beat * ticks_per_beat + if @is_offbeat { 1 } else { 0 }
} else {
  none
}

pub live sounding: Step? = if @tick is some(now) {
  @steps.first_where(step => step.note.sounds_at(now))
} else {
  none
}

fn random_number() -> Number { 1 + Random.below(highest_number) }

fn hush() {
  Speaker.hush()
  @was_cut_off = true
}

pub fn start_over() {
  hush()
  @fingers.clear()
  @walk = Walk()
  @motion = :waiting
  @attempt += 1
}

pub fn compose_another() {
  @song = compose(random_number())
  @is_link_damaged = false
  start_over()
}

pub fn walk_on(by_click: Bool = false) {
  Speaker.wake()
  @motion = :walking
  @is_link_damaged = false
  @is_settling = by_click and @walk.stage == :doorstep
}

pub fn pause() {
  if not @is_walking { return }
  hush()
  @fingers.clear()
  @motion = :paused
}

// The big button's job, when a key presses it.
pub fn press() {
  if @is_walking { send_holder_in() } else { walk_on() }
}

// Its job for a click.
pub fn click() {
  if not @is_walking { walk_on(by_click: true) } else if @can_click_to_send { send_holder_in() }
}

// A tap and a swipe begin alike, so the door waits to see which this is.
pub fn put_finger_down(finger: PointerEvent) {
  if @can_click_to_send { @fingers[finger.id] = (finger.client_x, finger.client_y) }
}

pub fn move_finger(finger: PointerEvent) {
  (x, y) = @fingers.get(finger.id) else return
  if (finger.client_x - x).hypot(finger.client_y - y) > tap_radius { forget_finger(finger) }
}

pub fn lift_finger(finger: PointerEvent) {
  move_finger(finger)
  if @fingers.has(finger.id) { send_holder_in() }
}

pub fn forget_finger(finger: PointerEvent) { _ = @fingers.swap_remove(finger.id) }

fn send_holder_in() {
  if not @is_at_door { return }
  hush()
  @fingers.clear()
  @walk.press()
  @is_settling = false
  @interruptions += 1
}

// Skips the rest of the verse. It counts just as if it had been sung.
pub fn hurry() {
  if not @is_walking or @walk.stage != :singing { return }
  hush()
  while @walk.stage == :singing { @walk.advance() }
  @interruptions += 1
}

task keep_time {
  run while @motion == :walking
  restart on @interruptions

  // Each wait is until a deadline, so that timers that run late don't drag the tempo.
  var due = Clock.monotonic()
  play_beat()

  // The holder hums at once, but their beat is only counted from when a click can send them in.
  if @is_settling {
    await sleep(settling_time)
    @is_settling = false
    due = Clock.monotonic()
  }

  while @walk.stage != :finished {
    due = await count_beat(allow_for_stall(due))
    @walk.advance()
    play_beat()
  }
}

fn play_beat() {
  if preferences.is_muted { return }
  length = if @is_settling { settling_time + @beat_length } else { @beat_length }
  if Speaker.was_cut_off() { @was_cut_off = true }
  Speaker.play(cues.on_beat(@song, @walk, @steps, was_cut_off: @was_cut_off), length)
  @was_cut_off = false
}

// After a stall the beat is counted from now, so that the next holder still gets a whole one.
fn allow_for_stall(start: MonotonicTime) -> MonotonicTime {
  now = Clock.monotonic()
  if now - start > 100ms { now } else { start }
}

// Waits out both halves of a beat, and returns the time that the next one is due.
fn count_beat(start: MonotonicTime) -> MonotonicTime {
  half_beat = @beat_length / 2
  @is_offbeat = false
  halfway = await wait_until(start + half_beat)
  @is_offbeat = true
  await wait_until(halfway + half_beat)
}

// Time stands still under a finger, so this returns the deadline as fingers have put it back.
fn wait_until(deadline: MonotonicTime) -> MonotonicTime {
  var due = deadline
  loop {
    await race(() => await sleep(due - Clock.monotonic()), () => { await until @is_touched })
    if not @is_touched { return due }
    time_left = due - Clock.monotonic()
    await until not @is_touched
    due = Clock.monotonic() + time_left
  }
}

task name_carol_in_address {
  restart on @song.number

  links.put_in_address(@song.number)
}

task hush_when_muted {
  run while preferences.is_muted

  hush()
}

// Nobody should be sent home while the player is looking at another tab.
task pause_when_hidden {
  loop {
    await Window.wait_for(["visibilitychange"])
    if not Window.is_visible() { pause() }
  }
}
