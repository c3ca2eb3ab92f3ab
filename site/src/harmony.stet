// Plans who sings around a melody that's already been shared, so that as many chords as possible
// are full.
import ./music { octave, ticks_per_beat, tone_of }
import ./sheet { Sheet, has_same_melody }

part proofs/harmony

// The voices that have a chord's three tones. The melody's is one of them, if it has such a tone.
pub data Trio { root: Int, third: Int, fifth: Int }

// For each note to the end of a phrase, who completes its chord, or none if it's left bare.
pub type Plan = List<Trio?>

// The best plan from a note on, given the note at which each voice's breath began.
type Known = Map<(Int, List<Int>), Plan?>

pub fn completed(plan: [Trio?]) -> Int { plan.count(trio => trio is not none) }

// Completing each chord as it comes wouldn't do, since the breath that one takes may cost two later
// ones. So this searches. It reads only the melody of the sheet.
pub fn plan(melody: Sheet) -> Plan {
  claim is_singable(result, melody)

  // No other harmony around this melody has more full chords.
  claim every other: Sheet {
    if has_same_melody(other, melody) { other.full_from(0) <= completed(result) }
  }

  trios = List.filled_by(melody.notes.size, at => trios_for(at, melody))
  var known = Known()
  best = best_from(0, List.filled(melody.singers.size, 0), melody, trios, edit known)
  prove best is not none
  best else panic("the melody can always be sung bare")
}

// Each voice has sung without a rest from the note `since[voice]` up to this one. There's no plan
// if that leaves one of them short of breath for their melody.
fn best_from(
  at: Int,
  since: [Int],
  melody: Sheet,
  trios: [List<Trio>],
  edit known: Known,
) -> Plan? {
  proved require is_place(at, since, melody) and are_all(trios, melody) and are_best(known, melody)
  claim is_best(result, at, since, melody) and are_best(known, melody)

  if at == melody.notes.size { return [] }
  place = (at, since.list())
  if known.get(place) is some(plan) { return plan }
  bare = try best_with(none, at, since, melody, trios, edit known)

  // Leaving this chord saves the most breath for the rest, so completing it gains one at most.
  var best = copy bare
  for tried, trio in trios[at] {
    // Each trio so far would cost at least one later chord.
    invariant every done in trios[at][..tried] { is_no_gain(done, bare, at, since, melody) }

    plan = best_with(trio, at, since, melody, trios, edit known) else continue
    if completed(plan) > completed(bare) {
      best = plan
      break
    }
  }

  proof none_is_better(best, bare, at, since, melody, trios)
  known[place] = best
  best
}

// The best of the plans that begin with this choice.
fn best_with(
  choice: Trio?,
  at: Int,
  since: [Int],
  melody: Sheet,
  trios: [List<Trio>],
  edit known: Known,
) -> Plan? {
  proved require is_place(at, since, melody) and are_all(trios, melody) and are_best(known, melody)
  proved require at < melody.notes.size and is_choice(choice, at, melody)
  claim is_best_with(result, choice, at, since, melody) and are_best(known, melody)

  next = try breaths_after(choice, at, since, melody)
  rest = try best_from(at + 1, next, melody, trios, edit known)
  proof choice_fits(choice, rest, at, since, next, melody)
  [choice] + rest
}

// Where each voice's breath began, once this note is sung. It's none if anyone's runs out.
fn breaths_after(choice: Trio?, at: Int, since: [Int], melody: Sheet) -> List<Int>? {
  proved require is_place(at, since, melody) and at < melody.notes.size
  claim if result is some(next) { leads_to(next, choice, at, since, melody) }
  claim every other: Sheet {
    if has_come_to(other, at, since, melody) and includes(other, choice, at, melody) {
      result is some(next) and has_come_to(other, at + 1, next, melody)
    }
  }

  var next = List<Int>()
  for voice, singer in melody.singers {
    invariant next.size == voice
      and every done in 0..voice { carries_on(done, next[done], choice, at, since, melody) }

    if sings(voice, choice, at, melody) {
      spent = melody.notes[since[voice]..at + 1].sum(note => note.ticks)
      if spent > singer.breath * ticks_per_beat { return none }
      next.push(since[voice])
    } else {
      next.push(at + 1)
    }
  }

  next
}

pub fn sings(voice: Int, choice: Trio?, at: Int, melody: Sheet) -> Bool {
  melody.parts[voice][at] == :melody
    or (choice is some(trio) and (voice == trio.root or voice == trio.third or voice == trio.fifth))
}

// Every way to complete this chord. Those that give its root to a deep voice come first.
fn trios_for(at: Int, melody: Sheet) -> List<Trio> {
  proved require 0 <= at < melody.notes.size
  claim every trio in result { can_complete(trio, at, melody) }
  claim every trio: Trio {
    if can_complete(trio, at, melody) { result.has(trio) }
  }

  tones = melody.notes[at].chord.tones()
  roots = voices_for(tones[0], at, melody)
  thirds = voices_for(tones[1], at, melody)
  fifths = voices_for(tones[2], at, melody)
  var trios = List<Trio>()
  for roots_done, root in roots {
    for thirds_done, third in thirds {
      invariant every trio: Trio {
        if can_complete(trio, at, melody)
            and (roots[..roots_done].has(trio.root)
              or (trio.root == root and thirds[..thirds_done].has(trio.third))) {
          trios.has(trio)
        }
      }

      if third == root { continue }
      others = fifths.filter(it => it != root and it != third)
      trios.append(others.map(fifth => Trio { root, third, fifth }))
    }
  }

  trios
}

// Doubling the melody's tone would complete nothing, so that's left to whoever has the melody.
fn voices_for(tone: Int, at: Int, melody: Sheet) -> List<Int> {
  proved require 0 <= at < melody.notes.size and 0 <= tone < octave
  claim every voice in result { can_take(voice, tone, at, melody) }
  claim every voice: Int {
    if can_take(voice, tone, at, melody) { result.has(voice) }
  }

  lead = melody.lead(at) else return []
  if tone_of(melody.notes[at].pitch) == tone { return [lead] }
  var voices = List<Int>()
  for voice, singer in melody.singers {
    invariant every done in 0..voice {
      if can_take(done, tone, at, melody) { voices.has(done) }
    }

    if voice != lead and singer.has_tone(tone) { voices.push(voice) }
  }

  voices
}

// Each trio can complete its chord, and everyone has the breath for all that they sing.
pub spec fn is_singable(plan: [Trio?], melody: Sheet) -> Bool {
  plan.size == melody.notes.size
    and (every at, choice in plan { is_choice(choice, at, melody) })
    and every voice, singer in melody.singers {
      every from in 0..plan.size {
        every to in from + 1..=plan.size {
          if every at in from..to { sings(voice, plan[at], at, melody) } {
            melody.notes[from..to].sum(note => note.ticks) <= singer.breath * ticks_per_beat
          }
        }
      }
    }
}

pub spec fn is_choice(choice: Trio?, at: Int, melody: Sheet) -> Bool {
  require 0 <= at < melody.notes.size

  if choice is some(trio) { can_complete(trio, at, melody) }
}

pub spec fn can_complete(trio: Trio, at: Int, melody: Sheet) -> Bool {
  require 0 <= at < melody.notes.size

  tones = melody.notes[at].chord.tones()
  trio.root != trio.third
    and trio.third != trio.fifth
    and trio.fifth != trio.root
    and can_take(trio.root, tones[0], at, melody)
    and can_take(trio.third, tones[1], at, melody)
    and can_take(trio.fifth, tones[2], at, melody)
}

pub spec fn can_take(voice: Int, tone: Int, at: Int, melody: Sheet) -> Bool {
  require 0 <= at < melody.notes.size

  0 <= voice < melody.singers.size
    and (any lead in 0..melody.singers.size { melody.parts[lead][at] == :melody })
    and if tone_of(melody.notes[at].pitch) == tone {
      melody.parts[voice][at] == :melody
    } else {
      melody.parts[voice][at] != :melody
        and any pitch: Int { melody.singers[voice].reaches_as(tone, pitch) }
    }
}
