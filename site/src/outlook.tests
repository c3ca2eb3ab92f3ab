import random
import ./carol { Number, compose }
import ./helpers { fates_of_every_choir, lost_and_moved, singer, small_carol }
import ./score

expect groups([:bram, :tom, :pip], 2) == [[:bram, :tom], [:bram, :pip], [:tom, :pip]]

test "a verse is in reach for as long as the singer that it needs is out" {
  expect forecast(small_carol(), 6, [:bram, :tom, :nell]) == [:as_written, :as_written]
  expect forecast(small_carol(), 6, [:tom, :nell, :pip]) == [:moved(12), :moved(12)]
}

test "the last verse is judged for one voice, though two together could manage it" {
  var small = small_carol()
  small.singers[Int(Caroler.nell)].breath = 2
  expect forecast(small, 7, [:bram, :nell, :pip]) == [:moved(-24), :moved(-24), :moved(-24)]

  // Without his lowest note, no octave helps Bram either.
  small.singers[Int(Caroler.bram)].lowest += 1
  expect forecast(small, 7, [:bram, :nell, :pip]) == [:as_written, :as_written, :lost]
}

test "a choir that moves every note beats one that loses any, but not one that sings as written" {
  var small = small_carol()
  small.singers[Int(Caroler.otto)] = singer(:otto, 50, 62)
  expect forecast(small, 7, [:pip, :otto]) == [:moved(-12), :moved(-12), :moved(-12)]
  expect forecast(small, 7, [:otto, :nell]) == [:as_written, :as_written, :as_written]
}

test "the forecast for the next verse is what then happens" (number: Number, seed: u16) {
  song = compose(number)
  var outside = Caroler.all.list()
  for verse in 1..8 {
    _ = outside.remove(seed % outside.size)
    sung = score.tally(song.verses[verse], song.choir(outside))
    expect lost_and_moved(forecast(song, verse, outside)) == (sung.lost, sung.moved)
  }
}

test "a later verse's forecast is what its best choir would sing" (number: Number, seed: u32) {
  set_time_limit(120s)
  song = compose(number)
  var rng = random.new(seed)
  staying = rng.sample(Caroler.all, 2 + rng.below(6))
  available = Caroler.all.filter(who => staying.has(who))
  for verse in 8 - available.size..8 {
    outcomes = fates_of_every_choir(song, verse, available)
    foretold = forecast(song, verse, available)
    expect outcomes.has(foretold)
    expect outcomes.all(it => lost_and_moved(it) >= lost_and_moved(foretold))
  }
}
