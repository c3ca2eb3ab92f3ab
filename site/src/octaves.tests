import random
import ./carol { Number, compose }
import ./helpers { notes_of, singer }
import ./music { Chord, Ticks }

test "a phrase stays as written unless a move saves a note" {
  expect best_move(notes_of([60, 62]), [singer(:tom, 40, 80)]) == 0

  // Tom has one of these as written, and the other an octave down.
  expect best_move(notes_of([60, 72]), [singer(:tom, 55, 65)]) == 0
  expect best_move(notes_of([60, 72, 72]), [singer(:tom, 55, 65)]) == -1
}

test "a larger move is taken only if it saves more" {
  expect best_move(notes_of([40, 42]), [singer(:tom, 52, 80)]) == 1
  expect best_move(notes_of([40, 42]), [singer(:tom, 53, 80)]) == 2
  expect best_move(notes_of([60]), [singer(:bram, 48, 48), singer(:pip, 84, 84)]) == -1
}

test "in a tie the choir goes up before down" {
  expect best_move(notes_of([60]), [singer(:bram, 48, 48), singer(:pip, 72, 72)]) == 1
}

test "a phrase that's in range moves to a singer who has the breath for it" {
  choir = [singer(:bram, 43, 55), singer(:maud, 57, 66, breath: 2)]
  expect best_move(notes_of([60, 60, 60]), choir) == -1
}

test "there's no limit on how far a phrase may go" {
  expect best_move(notes_of([0]), [singer(:pip, 1200, 1200)]) == 100
  expect best_move(notes_of([1200]), [singer(:bram, 0, 0)]) == -100
}

test "nothing moves if there are no notes, no singers, or no octave that would help" {
  expect best_move([], [singer(:tom, 55, 65)]) == 0 and best_move(notes_of([60]), []) == 0
  expect best_move(notes_of([60]), [singer(:tom, 61, 71)]) == 0
}

// Shares the phrase out at each height in the order of preference, and takes the first of the best.
fn plain_best_move(notes: [Note], singers: [Singer]) -> Int? {
  [0, 1, -1, 2, -2, 3, -3, 4, -4, 5, -5].min_by(move => {
    moved = notes.map(note => Note { ..note, pitch: note.pitch + 12 * move })
    relay.plan(moved, singers).count(lead => lead is none)
  })
}

type Pitch = Int where 0 <= it <= 40
type Span = Int where 0 <= it <= 14
type Breath = Int where 1 <= it <= 5

test "the move is the one that a plain search finds" (
  tune: [(Pitch, Ticks); 6],
  voices: [(Pitch, Span, Breath); 3],
) {
  notes = tune.map(((pitch, ticks)) => Note { start: 0, ticks, pitch, chord: Chord { root: 0 } })
  singers = voices.map(((lowest, span, breath)) => singer(:tom, lowest, lowest + span, breath))
  for size in 0..=singers.size {
    expect best_move(notes, singers[..size]) == plain_best_move(notes, singers[..size])
  }
}

test "so is the move for a real phrase, in a choir of any size" (number: Number, seed: u32) {
  set_time_limit(120s)
  song = compose(number)
  var rng = random.new(seed)
  for at, verse in song.verses {
    choir = rng.sample(song.singers, 8 - at)
    for phrase in verse.phrases {
      expect best_move(phrase.notes, choir) == plain_best_move(phrase.notes, choir)
    }
  }
}
