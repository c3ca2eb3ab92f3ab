import ./carol { Number, compose }
import ./helpers { small_carol }

test "a tally counts the lost notes and the full chords" {
  small = small_carol()
  expect tally(small.verses[7], small.choir([:pip])) == Tally { lost: 1 }

  // Tom has a C and a G but no E, which Bram has.
  expect tally(small.verses[7], small.choir([:tom, :nell])) == Tally {}
  expect tally(small.verses[6], small.choir([:bram, :tom, :nell])) == Tally { full_chords: 2 }
}

test "the best route keeps each singer for as long as they're needed" {
  route = best_route(small_carol())
  expect route.tally.lost == 0 and route.order.size == 7
  expect route.order[6] == :bram and not route.order.has(:nell)
}

fn follow(song: Carol, order: [Caroler]) -> Tally {
  var total = Tally {}
  for at, verse in song.verses {
    total =
      total.plus(tally(verse, song.choir(Caroler.all.filter(who => not order[..at].has(who)))))
  }

  total
}

test "every carol can be sung without losing a note, and no route beats the best" (
  number: Number,
  seed: u32,
) {
  set_time_limit(120s)
  song = compose(number)
  best = best_route(song)
  expect best.tally.lost == 0 and follow(song, best.order) == best.tally

  // Swapping two doors often loses nothing, so this puts the count of chords to the test.
  var order = copy best.order
  order.swap(seed % 7, seed / 7 % 7)
  other = follow(song, order)
  expect other.lost > 0 or other.full_chords <= best.tally.full_chords
}
