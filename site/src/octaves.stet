// Chooses how many octaves up or down a choir takes a phrase, so that as few notes as possible are
// lost. A move down is a negative number.
import ./music { Note, Verse, octave, ticks_per_beat }
import ./relay
import ./singers { Singer }

// What becomes of a note of the tune. One that nobody sings is lost, even if its phrase moved.
pub type Fate = as_written | moved(semitones: Int) | lost

pub fn count_lost(fates: [Fate]) -> Int { fates.count(fate => fate is :lost) }

pub fn count_moved(fates: [Fate]) -> Int { fates.count(fate => fate is :moved(_)) }

// What this choir makes of each note of a verse. It's much quicker than arranging the verse.
pub fn fates(verse: Verse, choir: [Singer]) -> List<Fate> {
  // A note is lost or moved just if the verse would lose one as it's written.
  claim result.any(fate => fate != :as_written) == relay.lost_notes(verse, choir).has(true)

  verse.phrases.flat_map(phrase => phrase_fates(phrase.notes, choir))
}

pub fn phrase_fates(notes: [Note], choir: [Singer]) -> List<Fate> {
  claim result.any(fate => fate != :as_written) == relay.plan(notes, choir).has(none)

  move = best_move(notes, choir)
  sung: Fate = if move == 0 { :as_written } else { :moved(move * octave) }
  relay.plan(shifted(notes, move), choir).map(lead => if lead is none { :lost } else { sung })
}

pub fn shifted(notes: [Note], move: Int) -> List<Note> {
  // Every note is so many octaves higher, and nothing else about it changes.
  claim result.size == notes.size and every at, note in notes {
    result[at].pitch == note.pitch + 12 * move
      and result[at] == Note { ..note, pitch: result[at].pitch }
  }

  notes.map(note => Note { ..note, pitch: note.pitch + move * octave })
}

pub fn best_move(notes: [Note], singers: [Singer]) -> Int {
  // No other octave, however it's shared, loses fewer notes or should have won the tie.
  claim every other: Int {
    is_preferred(result, lost_after(result, notes, singers), other, notes, singers)
  }

  var best = 0, fewest = lost_after(0, notes, singers)
  if fewest == 0 { return 0 }
  for distance in 1..=widest_gap(notes, singers) / octave {
    for side, move in [distance, -distance] {
      invariant fewest == lost_after(best, notes, singers)
      invariant best.abs() < distance
        or (side > 0 and best == distance)
        or (side > 1 and best == -distance)
      invariant every tried in 1 - distance..distance {
        is_preferred(best, fewest, tried, notes, singers)
      }

      invariant side < 1 or is_preferred(best, fewest, distance, notes, singers)
      invariant side < 2 or is_preferred(best, fewest, -distance, notes, singers)

      // Most moves leave too much out of everyone's range to be worth sharing out.
      if out_of_range(move, notes, singers) >= fewest { continue }
      lost = lost_after(move, notes, singers)
      if lost < fewest {
        best = move
        fewest = lost
      }
    }
  }

  best
}

// However the phrase is shared after the other move, it loses more notes than `lost`. Or it loses
// as many, and this move is the smaller, or else the one that's up.
spec fn is_preferred(move: Int, lost: Int, other: Int, notes: [Note], singers: [Singer]) -> Bool {
  wins_a_tie = move.abs() < other.abs() or move == other.abs() or move == other
  every leads: List<Int?> {
    if is_singable_after(other, leads, notes, singers) {
      lost < relay.gaps(leads) or (lost == relay.gaps(leads) and wins_a_tie)
    }
  }
}

fn lost_after(move: Int, notes: [Note], singers: [Singer]) -> Int {
  claim result == relay.gaps(relay.plan(shifted(notes, move), singers))
  claim 0 <= result <= notes.size
  claim every leads: List<Int?> {
    if is_singable_after(move, leads, notes, singers) { result <= relay.gaps(leads) }
  }

  relay.plan(shifted(notes, move), singers).count(lead => lead is none)
}

fn out_of_range(move: Int, notes: [Note], singers: [Singer]) -> Int {
  claim every leads: List<Int?> {
    if is_singable_after(move, leads, notes, singers) { result <= relay.gaps(leads) }
  }

  notes.count(note => not singers.any(singer => singer.reaches(note.pitch + move * octave)))
}

// A move of more semitones than this would take every note out of everyone's range.
fn widest_gap(notes: [Note], singers: [Singer]) -> Int {
  claim result >= 0 and every note in notes {
    every singer in singers {
      singer.highest - note.pitch <= result and note.pitch - singer.lowest <= result
    }
  }

  var widest = 0
  for note in notes {
    for singer in singers {
      widest = max(widest, max(singer.highest - note.pitch, note.pitch - singer.lowest))
    }
  }

  widest
}

// As `relay.is_singable`, after a move. Unlike `shifted`, it has an answer for a move of any size.
pub spec fn is_singable_after(move: Int, leads: [Int?], notes: [Note], singers: [Singer]) -> Bool {
  leads.size == notes.size
    and (every at in 0..notes.size {
      if leads[at] is some(voice) {
        0 <= voice < singers.size
          and singers[voice].lowest <= notes[at].pitch + 12 * move <= singers[voice].highest
      }
    })
    and every voice in 0..singers.size {
      every from in 0..notes.size {
        every to in from + 1..=notes.size {
          if every at in from..to { leads[at] == some(voice) } {
            notes[from..to].sum(note => note.ticks) <= singers[voice].breath * ticks_per_beat
          }
        }
      }
    }
}
