import ./carol { Number, compose }
import ./helpers { small_carol }
import ./music { tone_of }

test "each note comes with who sings what" {
  small = small_carol()
  steps = render(small.verses[7], small.choir([:bram, :pip]))
  expect steps.map(step => step.lead()) == [:pip, :pip, none]
  expect steps[0].voices.map(sung => (sung.singer.who, sung.pitch)) == [(:bram, 48), (:pip, 67)]
  expect steps[2].voices.is_empty()
  expect steps.map(step => step.ends_phrase) == [false, false, true]
}

test "whatever is sung belongs to the chord" (number: Number, members: List<Caroler>) {
  song = compose(number)
  choir = song.choir(Caroler.all.filter(who => members.has(who)))
  for step in song.verses.flat_map(verse => render(verse, choir)) {
    expect step.voices.all(sung => step.note.chord.tones().has(tone_of(sung.pitch)))
  }
}
