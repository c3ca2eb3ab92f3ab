fn after_beats(count: Int) -> Walk {
  var walk = Walk()
  for _ in 0..count { walk.advance() }
  walk
}

test "the lantern goes down the line and comes round again" {
  expect [0, 1, 7, 8].map(beats => after_beats(beats).holder()) == [:bram, :otto, :pip, :bram]
}

test "a press between doors sends nobody home" {
  var walk = after_beats(31)
  walk.press()
  expect walk.stage == :singing and walk.indoors.is_empty()
}

test "a press at the door sends the holder in, and a second press sends nobody" {
  var walk = after_beats(34)
  walk.press()
  walk.press()
  expect walk.indoors == [:hugh] and walk.holder() == :tom
}

test "the last holder goes in if nobody presses" {
  expect after_beats(47).holder() == :pip and after_beats(47).indoors.is_empty()
  expect after_beats(48).indoors == [:pip] and after_beats(48).holder() == :bram
}

test "however the presses fall, the walk ends with seven indoors" (presses: List<u8>) {
  var walk = Walk()
  for beats in presses {
    for _ in 0..beats { walk.advance() }
    walk.press()
  }

  for _ in 0..7 * (32 + 16 + 4) + 32 { walk.advance() }
  expect walk.stage == :finished and Set.of(walk.indoors).size == 7
  expect not walk.indoors.has(walk.holder())
}

test "the last holder is foretold rightly on every beat of every door" {
  var walk = Walk(), foretold = Set<(Int, Caroler)>()
  while walk.stage != :finished {
    if walk.stage == :doorstep { foretold.add((walk.verse, walk.last_holder())) }
    walk.advance()
  }

  expect foretold.size == 7
  for door, who in walk.indoors { expect foretold.has((door, who)) }
}
