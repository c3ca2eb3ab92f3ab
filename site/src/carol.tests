test "a number always gives the same carol, and the next gives another" {
  expect compose(7) == compose(7)
  expect compose(7).verses != compose(8).verses
}

test "every verse has the first one's tune, though its bridge may leap an octave" (number: Number) {
  carol = compose(number)
  expect carol.verses.size == 8
  first = carol.verses[0]
  tune_notes = first.notes()
  for verse in carol.verses {
    expect verse.notes().size == 28
    for at, note in verse.notes() {
      shift = note.pitch - verse.tonic - (tune_notes[at].pitch - first.tonic)
      expect shift == 0 or (14 <= at < 21 and shift.abs() == 12)
      expect note.start == tune_notes[at].start and note.ticks == tune_notes[at].ticks
    }
  }
}

test "every voice fits the chart, and one can sing the last verse alone" (number: Number) {
  carol = compose(number)
  expect carol.singers.map(singer => singer.who) == Caroler.all
  expect carol.singers.all(it => lowest_pitch <= it.lowest < it.highest <= highest_pitch)
  last = carol.verses[7]
  expect carol.singers.any(singer => {
    singer.breath >= last.longest_phrase() and last.notes().all(note => singer.reaches(note.pitch))
  })
}
