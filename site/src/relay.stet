// Plans how the singers hand the melody to each other, so that as few notes as possible are lost.
import ./music { Note, ticks_per_beat }
import ./singers { Singer }

// A handover costs as much as this many half-semitones of strain.
const handover_effort = 60

// A plan for the end of a phrase. `leads` has the voice for each note, or none where it's lost.
data Plan { leads: List<Int?> = [], lost: Int = 0, effort: Int = 0 }

// The voice for each note. Taking the longest stretch each time wouldn't do, since a singer may
// have to save their breath for a later note that only they can reach. So this works backward.
pub fn plan(notes: [Note], singers: [Singer]) -> List<Int?> {
  // `endings[at]` has the ways to sing the notes from `at` on.
  var endings = List.filled(notes.size + 1, List<Plan>())
  endings[notes.size].push(Plan {})
  for at in reverse 0..notes.size {
    var plans = List<Plan>()
    for voice, singer in singers {
      for end in at + 1..=at + longest_stretch(notes[at..], singer) {
        rest = best(endings[end], resting: voice)
        plans.push(after_stretch(rest, voice, singer, notes[at..end]))
      }
    }

    // Silence comes last so that, in a tie, a singer goes on until their breath runs out.
    plans.push(after_silence(best(endings[at + 1])))
    endings[at] = plans
  }

  best(endings[0]).leads
}

// The plan that loses the fewest notes, among those that the resting voice doesn't begin.
fn best(plans: [Plan], resting: Int? = none) -> Plan {
  allowed = plans.filter(it => resting is none or it.leads.is_empty() or it.leads[0] != resting)
  allowed.min_by(it => (it.lost, it.effort)) else panic("a plan may always begin with silence")
}

fn after_silence(rest: Plan) -> Plan {
  Plan { ..rest, leads: [none] + rest.leads, lost: rest.lost + 1 }
}

fn after_stretch(rest: Plan, voice: Int, singer: Singer, stretch: [Note]) -> Plan {
  Plan {
    leads: List.filled(stretch.size, some(voice)) + rest.leads,
    lost: rest.lost,
    effort: rest.effort + handover_effort + stretch.sum(note => singer.strain(note.pitch)),
  }
}

// How many of these notes the singer could take in one breath, starting with the first.
fn longest_stretch(notes: [Note], singer: Singer) -> Int {
  var spent = 0
  for count, note in notes {
    spent += note.ticks
    if not singer.reaches(note.pitch) or spent > singer.breath * ticks_per_beat { return count }
  }

  notes.size
}
