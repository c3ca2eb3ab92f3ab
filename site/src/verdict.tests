import codec
import sha256 { sha256 }
import ./carol { compose }
import ./helpers { small_carol }

fn stars(order: [Caroler], song: Carol = small_carol()) -> List<Bool> {
  verdict = judge(song, order)
  [verdict.is_solo_whole(), verdict.is_tune_whole(), verdict.is_fullest()]
}

test "each star is earned for its own reason" {
  expect stars([:otto, :hugh, :tom, :maud, :edie, :nell, :bram]) == [false, false, false]
  expect stars([:bram, :otto, :hugh, :tom, :maud, :edie, :pip]) == [true, false, false]
  expect stars([:otto, :hugh, :tom, :maud, :edie, :pip, :bram]) == [true, true, true]
}

test "the notes lost and moved in every verse are added up" {
  verdict = judge(small_carol(), [:bram, :otto, :hugh, :tom, :maud, :edie, :nell])
  expect (verdict.soloist, verdict.notes, verdict.solo.lost, verdict.total.lost) == (:pip, 5, 1, 1)

  // Nell takes Bram's two notes up two octaves.
  expect (verdict.solo.moved, verdict.total.moved) == (0, 2)
}

test "each carol has the best way home that it always had, and each walk its stars" {
  set_time_limit(120s)
  var lines = List<Text>(), counts = Set<Int>()
  for number in 1..=12 {
    song = compose(number)
    best = best_route(song)
    lines.push("{best.order.map(who => who.title).join(" ")} {best.tally.full_chords}")

    // A walk that's one swap from the best may earn any number of stars.
    for (first, second) in [(0, 1), (1, 3), (2, 5), (4, 6), (0, 7)] {
      var order = best.order + Caroler.all.filter(who => not best.order.has(who))
      order.swap(first, second)
      earned = stars(order[..7], song: song)
      lines.push(earned.map(it => "{it}").join(" "))
      counts.add(earned.count(it => it))
    }
  }

  expect counts.size == 4
  expect codec.hex(sha256(lines.join("\n"))[..8]) == "fec3917aae70fc3f"
}
