import ./carol { Number, compose }
import ./helpers { notes_of, singer, walk_ending_with }
import ./music { Phrase, Verse }
import ./rendition { render }
import ./singers { Caroler }

// Tom is the soloist, and has only the pitches from 55 to 65.
fn echo_after(pitches: [Int], neighbor: Singer) -> Int? {
  verse = Verse { tonic: 60, phrases: [Phrase { notes: notes_of(pitches) }] }
  echo_of(neighbor, walk_ending_with(:tom), render(verse, [singer(:tom, 55, 65)]))
}

test "a neighbor takes the octave nearest the middle of their voice, and the lower in a tie" {
  expect echo_after([62, 60], singer(:bram, 44, 53)) == 48
  expect echo_after([62, 60], singer(:pip, 58, 86)) == 72
  expect echo_after([62, 60], singer(:pip, 72, 84)) == 72

  // The middle of this voice lies between 78 and 79.
  expect echo_after([62, 60], singer(:pip, 72, 85)) == 84
}

test "a neighbor who can't reach the note in any octave stays silent" {
  expect echo_after([60], singer(:edie, 61, 71)) is none
  expect echo_after([60], singer(:edie, 60, 71)) == 60
  expect echo_after([60], singer(:edie, 61, 72)) == 72
}

test "a last note that's moved is echoed, but a lost one isn't, and nor is the one before it" {
  expect echo_after([74, 72], singer(:bram, 44, 53)) == 48
  expect echo_after([60, 66], singer(:bram, 43, 55)) is none
  expect echo_after([66, 60], singer(:bram, 43, 55)) == 48
  expect echo_after([], singer(:bram, 43, 55)) is none
}

test "the soloist only listens" { expect echo_after([60], singer(:tom, 55, 65)) is none }

test "on real carols, it's what a plain search of each range finds" (
  number: Number,
  soloist: Caroler,
) {
  song = compose(number)
  solo = render(song.verses[7], song.choir([soloist]))
  walk = walk_ending_with(soloist)
  for neighbor in song.choir(walk.indoors) {
    var found = List<Int>()
    for pitch in neighbor.lowest..=neighbor.highest {
      if solo[27].fate() != :lost and pitch % 12 == solo[27].note.pitch % 12 { found.push(pitch) }
    }

    middle = F64(neighbor.lowest + neighbor.highest) / 2.0
    found.sort_with((a, b) => (F64(a) - middle).abs() < (F64(b) - middle).abs())
    expect echo_of(neighbor, walk, solo) == found.first()
  }
}
