import ./helpers { small_carol }

fn stars(order: [Caroler]) -> List<Bool> {
  verdict = judge(small_carol(), order)
  [verdict.is_solo_whole(), verdict.is_tune_whole(), verdict.is_fullest()]
}

test "each star is earned for its own reason" {
  expect stars([:otto, :hugh, :tom, :maud, :edie, :nell, :bram]) == [false, false, false]
  expect stars([:bram, :otto, :hugh, :tom, :maud, :edie, :pip]) == [true, false, false]
  expect stars([:otto, :hugh, :tom, :maud, :edie, :pip, :bram]) == [true, true, true]
}

test "the notes lost in every verse are added up" {
  verdict = judge(small_carol(), [:bram, :otto, :hugh, :tom, :maud, :edie, :nell])
  expect (verdict.soloist, verdict.notes, verdict.solo.lost, verdict.total.lost) == (:pip, 5, 1, 3)
}
