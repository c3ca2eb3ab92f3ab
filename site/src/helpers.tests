import ./music { Chord, Note }
import ./singers { Caroler, Singer }

// A phrase of one-beat notes over a chord of C major.
pub fn notes_of(pitches: [Int]) -> List<Note> {
  List.filled_by(pitches.size, at => Note {
    start: at * 2,
    ticks: 2,
    pitch: pitches[at],
    chord: Chord { root: 0 },
  })
}

pub fn singer(who: Caroler, lowest: Int, highest: Int, breath: Int = 16) -> Singer {
  Singer { who, lowest, highest, breath }
}
