import ./carol { Number, compose }
import ./helpers { singer, small_carol }
import ./rendition { render }

test "a tally counts the lost notes, the moved ones and the full chords" {
  small = small_carol()
  expect tally(small.verses[7], small.choir([:pip])) == Tally { lost: 1 }

  // Bram has the C two octaves down, and no G. What he can't sing counts only as lost.
  expect tally(small.verses[7], small.choir([:tom])) == Tally { moved: 3 }
  expect tally(small.verses[7], [singer(:bram, 44, 52)]) == Tally { lost: 2, moved: 1 }

  // Tom has a C and a G but no E, which Bram has.
  expect tally(small.verses[7], small.choir([:tom, :nell])) == Tally {}
  expect tally(small.verses[6], small.choir([:bram, :tom, :nell])) == Tally { full_chords: 2 }
}

test "the best route keeps each singer for as long as they're needed" {
  route = best_route(small_carol())
  expect route.tally.spoiled() == 0 and route.order.size == 7
  expect route.order[6] == :bram and not route.order.has(:nell)
}

fn follow(song: Carol, order: [Caroler]) -> Tally {
  var total = Tally {}
  for at, verse in song.verses {
    total =
      total.plus(tally(verse, song.choir(Caroler.all.filter(who => not order[..at].has(who)))))
  }

  total
}

test "every carol can be sung as written, and no route beats the best" (number: Number, seed: u32) {
  set_time_limit(120s)
  song = compose(number)
  best = best_route(song)
  expect best.tally.spoiled() == 0 and follow(song, best.order) == best.tally

  // Swapping two doors often spoils nothing, so this puts the count of chords to the test.
  var order = copy best.order
  order.swap(seed % 7, seed / 7 % 7)
  other = follow(song, order)
  expect other.spoiled() > 0 or other.full_chords <= best.tally.full_chords
}

// The spoiled notes and the full chords of every way home from here. A verse is slow to tally, so
// `known` keeps each choir's.
fn every_walk(
  song: Carol,
  outside: [Caroler],
  edit known: Map<List<Caroler>, Tally>,
) -> List<(Int, Int)> {
  if not known.has(outside) {
    known[outside] = tally(song.verses[8 - outside.size], song.choir(outside))
  }

  here = copy known[outside]
  if outside.size == 1 { return [(here.lost + here.moved, here.full_chords)] }
  var walks = List<(Int, Int)>()
  for at in 0..outside.size {
    for (spoiled, full_chords) in every_walk(song, outside[..at] + outside[at + 1..], edit known) {
      walks.push((spoiled + here.lost + here.moved, full_chords + here.full_chords))
    }
  }

  walks
}

test "none of the 40,320 orders of leaving beats the best, even if all of them lose notes" {
  set_time_limit(120s)
  var song = compose(each(1, 9, 77, 4096, 99_999))
  if each(false, true) {
    for edit singer in song.singers { singer.breath = 2 }
  }

  var known = Map<List<Caroler>, Tally>()
  walks = every_walk(song, Caroler.all, edit known)
  expect walks.size == 40_320
  best = best_route(song)
  expect walks.min_by(((spoiled, full_chords)) => (spoiled, -full_chords))
    == (best.tally.spoiled(), best.tally.full_chords)
  expect follow(song, best.order) == best.tally and Set.of(best.order).size == 7
}

test "a tally counts what's sung" (number: Number, absent: List<Caroler>) {
  song = compose(number)
  choir = song.choir(Caroler.all.filter(who => not absent.has(who)))
  for verse in song.verses {
    steps = render(verse, choir)
    tones = steps.map(step => Set.of(step.voices.map(it => it.pitch % 12)).size)
    moved = steps.count(step => step.voices.any(it => it.is_melody and it.pitch != step.note.pitch))
    expect tally(verse, choir)
      == Tally { lost: tones.count(it => it == 0), moved, full_chords: tones.count(it => it == 3) }
  }
}

// How each verse goes, if they go in in this order.
fn verse_by_verse(number: Number, order: [Caroler]) -> List<Tally> {
  song = compose(number)
  List.filled_by(order.size + 1, verse => {
    tally_for(song, Caroler.all.filter(who => not order[..verse].has(who)))
  })
}

test "a small choir completes every chord that it can" {
  expect verse_by_verse(93_227, [:bram, :otto, :hugh, :tom, :maud])[5] == Tally { full_chords: 27 }
  expect verse_by_verse(1, [:bram, :hugh, :edie, :nell])[4] == Tally { full_chords: 28 }
  expect verse_by_verse(9, [:hugh, :maud, :nell, :pip, :bram, :otto, :edie])
    == [28, 28, 28, 28, 28, 26, 0, 0].map(full_chords => Tally { full_chords })
}
