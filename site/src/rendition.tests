import ./helpers { small_carol }

test "each note comes with who sings what" {
  small = small_carol()
  steps = render(small.verses[7], small.choir([:bram, :pip]))
  expect steps.map(step => step.lead()) == [:pip, :pip, none]
  expect steps[0].voices.map(sung => (sung.singer.who, sung.pitch)) == [(:bram, 48), (:pip, 67)]
  expect steps[2].voices.is_empty()
  expect steps.map(step => step.ends_phrase) == [false, false, true]
}
