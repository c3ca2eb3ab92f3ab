// Chooses how many octaves up or down a choir takes a phrase, so that as few notes as possible are
// lost. A move down is a negative number.
import ./music { Note, Verse, octave }
import ./relay
import ./singers { Singer }

// What becomes of a note of the tune. One that nobody sings is lost, even if its phrase moved.
pub type Fate = as_written | moved(semitones: Int) | lost

pub fn count_lost(fates: [Fate]) -> Int { fates.count(fate => fate is :lost) }

pub fn count_moved(fates: [Fate]) -> Int { fates.count(fate => fate is :moved(_)) }

// What this choir makes of each note of a verse. It's much quicker than arranging the verse.
pub fn fates(verse: Verse, choir: [Singer]) -> List<Fate> {
  verse.phrases.flat_map(phrase => phrase_fates(phrase.notes, choir))
}

pub fn phrase_fates(notes: [Note], choir: [Singer]) -> List<Fate> {
  move = best_move(notes, choir)
  sung: Fate = if move == 0 { :as_written } else { :moved(move * octave) }
  relay.plan(shifted(notes, move), choir).map(lead => if lead is none { :lost } else { sung })
}

pub fn shifted(notes: [Note], move: Int) -> List<Note> {
  claim result.size == notes.size and every at, note in notes {
    result[at].pitch == note.pitch + 12 * move
      and result[at] == Note { ..note, pitch: result[at].pitch }
  }

  notes.map(note => Note { ..note, pitch: note.pitch + move * octave })
}

pub fn best_move(notes: [Note], singers: [Singer]) -> Int {
  // No other octave loses fewer notes. In a tie the smaller move wins, and then the one that's up.
  claim every other: Int {
    lost_after(result, notes, singers) < lost_after(other, notes, singers)
      or (lost_after(result, notes, singers) == lost_after(other, notes, singers)
        and (result.abs() < other.abs() or result == other.abs() or result == other))
  }

  var best = 0, fewest = lost_after(0, notes, singers)
  if fewest == 0 { return 0 }
  for distance in 1..=widest_gap(notes, singers) / octave {
    for move in [distance, -distance] {
      // Most moves leave too much out of everyone's range to be worth sharing out.
      if out_of_range(shifted(notes, move), singers) >= fewest { continue }
      lost = lost_after(move, notes, singers)
      if lost < fewest {
        best = move
        fewest = lost
      }
    }
  }

  best
}

pub fn lost_after(move: Int, notes: [Note], singers: [Singer]) -> Int {
  relay.plan(shifted(notes, move), singers).count(lead => lead is none)
}

fn out_of_range(notes: [Note], singers: [Singer]) -> Int {
  notes.count(note => not singers.any(singer => singer.reaches(note.pitch)))
}

// A move of more semitones than this would take every note out of everyone's range.
fn widest_gap(notes: [Note], singers: [Singer]) -> Int {
  claim every note in notes {
    every singer in singers {
      singer.highest - note.pitch <= result and note.pitch - singer.lowest <= result
    }
  }

  var widest = 0
  for note in notes {
    for singer in singers {
      widest = max(widest, max(singer.highest - note.pitch, note.pitch - singer.lowest))
    }
  }

  widest
}
