// Plans how the singers hand the melody to each other, so that as few notes as possible are lost.
import ./music { Note, Verse, ticks_per_beat }
import ./singers { Singer }

part proofs/relay

// A handover costs as much as this many half-semitones of strain.
const handover_effort = 60

// A plan for the end of a phrase. `leads` has the voice for each note, or none where it's lost.
data Plan { leads: List<Int?> = [], lost: Int = 0, effort: Int = 0 }

// Whether the singers could share the melody like this, each within their range and their breath.
pub spec fn is_singable(leads: [Int?], notes: [Note], singers: [Singer]) -> Bool {
  leads.size == notes.size
    and (every at in 0..notes.size {
      if leads[at] is some(voice) {
        0 <= voice < singers.size
          and singers[voice].lowest <= notes[at].pitch <= singers[voice].highest
      }
    })
    and every voice in 0..singers.size {
      every from in 0..notes.size {
        every to in from + 1..=notes.size {
          if every at in from..to { leads[at] == some(voice) } {
            notes[from..to].sum(note => note.ticks) <= singers[voice].breath * ticks_per_beat
          }
        }
      }
    }
}

// Whether the singer has the range for all of these notes, and could take them in one breath.
pub spec fn can_hold(singer: Singer, notes: [Note]) -> Bool {
  (every note in notes { singer.lowest <= note.pitch <= singer.highest })
    and notes.sum(note => note.ticks) <= singer.breath * ticks_per_beat
}

pub spec fn gaps(leads: [Int?]) -> Int { leads.count(lead => lead is none) }

// The voice for each note. Taking the longest stretch each time wouldn't do, since a singer may
// have to save their breath for a later note that only they can reach. So this works backward.
pub fn plan(notes: [Note], singers: [Singer]) -> List<Int?> {
  claim is_singable(result, notes, singers)

  // No other way of sharing the melody loses fewer notes.
  claim every other: List<Int?> {
    if is_singable(other, notes, singers) { gaps(result) <= gaps(other) }
  }

  // `endings[at]` has the ways to sing the notes from `at` on.
  var endings = List.filled(notes.size + 1, List<Plan>())
  endings[notes.size].push(Plan {})
  for at in reverse 0..notes.size {
    invariant endings.size == notes.size + 1 and endings[notes.size].size > 0

    // Each plan so far can be sung, and no way to begin has been left out.
    invariant every from in at..=notes.size { are_sound(endings[from], notes[from..], singers) }
    invariant every from in at..notes.size {
      tries_all(endings[from], from, endings, notes, singers)
    }

    endings[at] = plans_from(at, endings, notes, singers)
  }

  prove every other: List<Int?> {
    if is_singable(other, notes, singers) {
      any it in endings[0] { it.lost <= gaps(other) }
    }
  } by {
    is_matched(other, 0, endings, notes, singers)
  }

  best(endings[0]).leads
}

// Says of each note of a verse whether this choir would lose it, if no phrase could move.
pub fn lost_notes(verse: Verse, choir: [Singer]) -> List<Bool> {
  verse.phrases.flat_map(phrase => plan(phrase.notes, choir).map(lead => lead is none))
}

// A plan for each way to begin at this note, followed by the best of the later ones that can be.
fn plans_from(at: Int, endings: [List<Plan>], notes: [Note], singers: [Singer]) -> List<Plan> {
  proved require 0 <= at < notes.size and endings.size == notes.size + 1
  proved require every from in at + 1..=notes.size {
    are_sound(endings[from], notes[from..], singers)
  }

  claim are_sound(result, notes[at..], singers)
  claim tries_all(result, at, endings, notes, singers)

  var plans = List<Plan>()
  for voice, singer in singers {
    invariant are_sound(plans, notes[at..], singers)
    invariant every done in 0..voice {
      every end in at + 1..=notes.size {
        if can_hold(singers[done], notes[at..end]) { tries(plans, some(done), endings[end]) }
      }
    }

    for end in at + 1..at + longest_stretch(notes[at..], singer) + 1 {
      invariant every done in 0..voice {
        every to in at + 1..=notes.size {
          if can_hold(singers[done], notes[at..to]) { tries(plans, some(done), endings[to]) }
        }
      }

      invariant every to in at + 1..end { tries(plans, some(voice), endings[to]) }

      rest = best(endings[end], resting: voice)
      proof stretch_is_singable(rest.leads, voice, end - at, notes[at..], singers)
      plans.push(after_stretch(rest, voice, singer, notes[at..end]))
    }
  }

  // Silence comes last so that, in a tie, a singer goes on until their breath runs out.
  rest = best(endings[at + 1])
  proof silence_is_singable(rest.leads, notes[at..], singers)
  plans.push(after_silence(rest))
  plans
}

// The plan that loses the fewest notes, among those that the resting voice doesn't begin.
fn best(plans: [Plan], resting: Int? = none) -> Plan {
  claim plans.has(result) and may_follow(result, resting)
  claim every other in plans {
    if may_follow(other, resting) { result.lost <= other.lost }
  }

  allowed = plans.filter(it => resting is none or it.leads.is_empty() or it.leads[0] != resting)
  allowed.min_by(it => (it.lost, it.effort)) else panic("a plan may always begin with silence")
}

fn after_silence(rest: Plan) -> Plan {
  Plan { ..rest, leads: [none] + rest.leads, lost: rest.lost + 1 }
}

fn after_stretch(rest: Plan, voice: Int, singer: Singer, stretch: [Note]) -> Plan {
  Plan {
    leads: List.filled(stretch.size, some(voice)) + rest.leads,
    lost: rest.lost,
    effort: rest.effort + handover_effort + stretch.sum(note => singer.strain(note.pitch)),
  }
}

// How many of these notes the singer could take in one breath, starting with the first.
fn longest_stretch(notes: [Note], singer: Singer) -> Int {
  claim 0 <= result <= notes.size
  claim every count in 1..=notes.size { can_hold(singer, notes[..count]) == (count <= result) }

  var spent = 0
  for count, note in notes {
    spent += note.ticks
    if not singer.reaches(note.pitch) or spent > singer.breath * ticks_per_beat { return count }
  }

  notes.size
}
