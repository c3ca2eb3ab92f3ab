import random
import ./carol { Number, compose }
import ./helpers { notes_of, singer }
import ./music { Chord, Ticks }
import ./singers { Caroler }

fn leads(sheet: Sheet) -> List<Int?> { List.filled_by(sheet.notes.size, at => sheet.lead(at)) }

// How many notes have all three tones of their chord. Each call checks that the proofs count alike.
fn full_chords(sheet: Sheet) -> Int {
  claim result == sheet.full_from(0)

  var count = 0
  for at, note in sheet.notes {
    if note.chord.tones().all(tone => sheet.has_tone(at, tone)) { count += 1 }
  }

  count
}

test "one singer keeps the melody if they can, and the others fill in the chord" {
  choir = [singer(:bram, 43, 55), singer(:tom, 52, 65), singer(:nell, 64, 77)]
  sheet = arrange(notes_of([67, 67]), choir)
  expect leads(sheet) == [2, 2]
  expect [0, 1, 2].map(voice => sheet.pitch(voice, 0)) == [48, 52, 67]
  expect full_chords(sheet) == 2
}

test "a singer saves their breath for the note that only they can reach" {
  choir = [singer(:tom, 55, 64, breath: 1), singer(:nell, 60, 72, breath: 2)]
  expect arrange(notes_of([62, 62, 72, 72]), choir).lost() == 0
}

test "a singer leaves the harmony, to have breath for the melody" {
  choir = [singer(:bram, 43, 55, breath: 2), singer(:nell, 64, 77)]
  sheet = arrange(notes_of([67, 67, 48, 48]), choir)
  expect sheet.parts[0] == [:harmony(48), :rest, :melody, :melody]
}

test "a singer sits out a chord that can't be completed, to have breath for one that can" {
  // Tom has only a C and Bram only an E, so the three of them are a full chord only under a G.
  choir = [singer(:bram, 52, 52, breath: 1), singer(:tom, 60, 60), singer(:nell, 64, 77)]
  sheet = arrange(notes_of([72, 67]), choir)
  expect sheet.parts[0] == [:rest, :harmony(52)] and full_chords(sheet) == 1
}

test "spare breath goes to a tone that a chord lacks, and only then to doubling" {
  // Bram's C would double the first note and the last, and is missing from the second.
  choir = [singer(:bram, 48, 48, breath: 1), singer(:nell, 64, 77)]
  expect arrange(notes_of([72, 64, 72, 72]), choir).parts[0]
    == [:rest, :harmony(48), :rest, :harmony(48)]

  // It's the same after a full chord. Nobody has a G for the last three.
  trio = [singer(:bram, 48, 48, breath: 1), singer(:tom, 52, 52), singer(:nell, 64, 77)]
  expect arrange(notes_of([67, 72, 72, 64]), trio).parts[0]
    == [:harmony(48), :rest, :rest, :harmony(48)]
}

test "nobody sings harmony under a note that's lost" {
  sheet = arrange(notes_of([50, 80]), [singer(:bram, 43, 55), singer(:otto, 45, 57)])
  expect sheet.parts.map(line => line[1]) == [:rest, :rest]
  expect sheet.lost() == 1 and full_chords(sheet) == 0
}

test "a soloist who runs out of breath drops one note to breathe" {
  expect arrange(notes_of([60, 60, 60, 60, 60]), [singer(:maud, 60, 72, breath: 2)]).lost() == 1
}

test "with no singers every note is lost" { expect arrange(notes_of([60, 62]), []).lost() == 2 }

// Tries every way to share the notes out. `last` has just sung for `spent` ticks.
fn fewest_lost(notes: [Note], singers: [Singer], last: Int? = none, spent: Int = 0) -> Int {
  note = notes.first() else return 0
  var fewest = 1 + fewest_lost(notes[1..], singers)
  for voice, it in singers {
    ticks = note.ticks + if last == voice { spent } else { 0 }
    if it.lowest <= note.pitch <= it.highest and ticks <= it.breath * 2 {
      fewest = min(fewest, fewest_lost(notes[1..], singers, voice, ticks))
    }
  }

  fewest
}

// These are few, so that ranges overlap and breath runs out.
type Step = Int where 0 <= it <= 4
type Breath = Int where 1 <= it <= 5

test "no other way of sharing the melody loses fewer notes" (
  tune: List<(Step, Ticks)>,
  voices: List<(Step, Step, Breath)>,
) {
  notes = tune[..min(tune.size, 7)].map(((pitch, ticks)) => Note {
    start: 0,
    ticks,
    pitch,
    chord: Chord { root: 0 },
  })

  singers = voices[..min(voices.size, 3)].map(
    ((a, b, breath)) => singer(:tom, min(a, b), max(a, b), breath)
  )
  expect arrange(notes, singers).lost() == fewest_lost(notes, singers)
}

// The same search, fast enough for a real phrase. Two ways that leave the same voice singing, with
// the same breath spent, can go on alike, so only the better of them is kept.
fn fewest_lost_quickly(notes: [Note], singers: [Singer]) -> Int {
  var ways: List<(Int?, Int, Int)> = [(none, 0, 0)]
  for note in notes {
    var next = List<(Int?, Int, Int)>()
    for (last, spent, lost) in ways {
      next.push((none, 0, lost + 1))
      for voice, it in singers {
        ticks = note.ticks + if last == voice { spent } else { 0 }
        if it.lowest <= note.pitch <= it.highest and ticks <= it.breath * 2 {
          next.push((voice, ticks, lost))
        }
      }
    }

    var seen = Set<(Int?, Int)>()
    ways.clear()
    for way in next.sorted_by(it => it.2) {
      if not seen.has((way.0, way.1)) { ways.push(way) }
      seen.add((way.0, way.1))
    }
  }

  ways[0].2
}

test "no sharing of a real phrase loses fewer notes, in a choir of any size" (
  number: Number,
  seed: u32,
) {
  song = compose(number)
  var rng = random.new(seed)
  for size in 1..=8 {
    choir = rng.sample(song.singers, size)
    for phrase in song.verses.flat_map(verse => verse.phrases) {
      expect arrange(phrase.notes, choir).lost() == fewest_lost_quickly(phrase.notes, choir)
    }
  }
}

// Every way to give each of these tones to a different voice that isn't singing yet.
fn groups_for(tones: [Int], singers: [Singer], singing: [Int]) -> List<List<Int>> {
  tone = tones.first() else return [singing.list()]
  var groups = List<List<Int>>()
  for voice, it in singers {
    is_in_range = it.lowest + (tone - it.lowest).floor_mod(12) <= it.highest
    if is_in_range and not singing.has(voice) {
      groups.append(groups_for(tones[1..], singers, singing + [voice]))
    }
  }

  groups
}

// Tries leaving each note bare, and every way to complete it. `ways` has the most full chords so
// far, for each amount of breath that the voices may have spent.
fn most_full_chords(notes: [Note], singers: [Singer]) -> Int {
  var ways = Map<List<Int>, Int>()
  ways[List.filled(singers.size, 0)] = 0
  for at, lead in relay.plan(notes, singers) {
    note = notes[at]
    var choices: List<(List<Int>, Int)> = [([], 0)]
    if lead is some(voice) {
      missing = note.chord.tones().filter(tone => tone != note.pitch % 12)
      choices = [([voice], 0)] + groups_for(missing, singers, [voice]).map(group => (group, 1))
    }

    var next = Map<List<Int>, Int>()
    for spent, count in ways {
      for (group, gain) in choices {
        if group.any(voice => spent[voice] + note.ticks > singers[voice].breath * 2) { continue }
        var after = List.filled(singers.size, 0)
        for voice in group { after[voice] = spent[voice] + note.ticks }
        edit most = next.get_or_insert(after, 0)
        most = max(most, count + gain)
      }
    }

    ways = next
  }

  ways.values().max() else panic("the melody can always be sung bare")
}

// Some of these ranges lack a tone or two, and some of these notes aren't in their chord.
type Pitch = Int where 0 <= it <= 13

test "no other harmony around the melody has more full chords" (
  tune: [(Pitch, Ticks, Pitch); 7],
  voices: [(Pitch, Pitch, Breath); 5],
) {
  notes = tune.map(((pitch, ticks, root)) => Note { start: 0, ticks, pitch, chord: Chord { root } })
  singers = voices.map(((lowest, span, breath)) => singer(:tom, lowest, lowest + span, breath))
  for size in 0..=singers.size {
    choir = singers[..size]
    expect full_chords(arrange(notes, choir)) == most_full_chords(notes, choir)
  }
}

test "no harmony for a real phrase has more full chords, in a choir of any size" (
  number: Number,
  seed: u32,
) {
  set_time_limit(120s)
  song = compose(number)
  var rng = random.new(seed)
  for at, verse in song.verses {
    choir = rng.sample(song.singers, 8 - at)
    for phrase in verse.phrases {
      expect full_chords(arrange(phrase.notes, choir)) == most_full_chords(phrase.notes, choir)
    }
  }
}
