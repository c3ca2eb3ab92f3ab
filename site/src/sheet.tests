import ./helpers { notes_of, singer }

test "both ends of a range can be sung, and nothing past them" {
  var sheet = Sheet(notes_of([59, 60, 72, 73]), [singer(:maud, 60, 72)])
  expect [0, 1, 2, 3].map(at => sheet.offer(0, at, :melody)) == [false, true, true, false]
}

test "harmony waits for the melody, and has to be in range too" {
  var sheet = Sheet(notes_of([67]), [singer(:bram, 43, 55), singer(:maud, 60, 72)])
  expect not sheet.offer(0, 0, :harmony(48))
  expect sheet.offer(1, 0, :melody)
  expect not sheet.offer(0, 0, :harmony(60))
  expect sheet.offer(0, 0, :harmony(48))
  expect (sheet.pitch(0, 0), sheet.pitch(1, 0)) == (48, 67)
}

test "a note that would join two stretches into one too long is refused" {
  var sheet = Sheet(notes_of([60, 60, 60, 60]), [singer(:maud, 60, 72, breath: 3)])
  expect [0, 2, 3, 1].map(at => sheet.offer(0, at, :melody)) == [true, true, true, false]
}
