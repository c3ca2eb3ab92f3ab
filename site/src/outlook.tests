import random
import ./carol { Number, compose }
import ./helpers { losses_of_every_choir, small_carol }
import ./score

expect groups([:bram, :tom, :pip], 2) == [[:bram, :tom], [:bram, :pip], [:tom, :pip]]

test "a verse is in reach for as long as the singer that it needs is out" {
  expect forecast(small_carol(), 6, [:bram, :tom, :nell]) == [false, false]
  expect forecast(small_carol(), 6, [:tom, :nell, :pip]) == [true, true]
}

test "the last verse is judged for one voice, though two together could manage it" {
  var small = small_carol()
  small.singers[Int(Caroler.nell)].breath = 2
  expect forecast(small, 7, [:bram, :nell, :pip]) == [false, false, true]
}

test "the forecast for the next verse is what then happens" (number: Number, seed: u16) {
  song = compose(number)
  var outside = Caroler.all.list()
  for verse in 1..8 {
    _ = outside.remove(seed % outside.size)
    lost = score.tally(song.verses[verse], song.choir(outside)).lost
    expect forecast(song, verse, outside).count(it => it) == lost
  }
}

test "a later verse's forecast is what its best choir would sing" (number: Number, seed: u32) {
  set_time_limit(120s)
  song = compose(number)
  var rng = random.new(seed)
  staying = rng.sample(Caroler.all, 2 + rng.below(6))
  available = Caroler.all.filter(who => staying.has(who))
  for verse in 8 - available.size..8 {
    outcomes = losses_of_every_choir(song, verse, available)
    foretold = forecast(song, verse, available)
    expect outcomes.has(foretold)
    expect outcomes.all(losses => losses.count(it => it) >= foretold.count(it => it))
  }
}
