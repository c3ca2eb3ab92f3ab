// How a finished walk went.
import ./carol { Carol }
import ./score { Route, Tally, best_route, tally_for }
import ./singers { Caroler }
import ./walk { Walk }

pub data Verdict { soloist: Caroler, notes: Int, solo: Tally, total: Tally, best: Route }

// `order` is who went in at each of the seven doors.
pub fn judge(song: Carol, order: [Caroler]) -> Verdict {
  require song.verses.size == Caroler.all.size
  spec is_finished = score.is_way_home(order, Caroler.all)
  spec walked = score.total(song, order, Caroler.all)

  // The total is that of the walk, and the soloist is the one who never went in.
  claim if is_finished {
    walked.is_tallied_as(result.total) and not order.has(result.soloist)
  }

  claim if is_finished { result.solo == tally_for(song, [result.soloist]) }

  // The second star goes to just those walks that neither lose a note nor move one.
  claim if is_finished {
    result.is_tune_whole() == (walked.lost == 0 and walked.moved == 0)
  }

  claim score.is_best(result.best, song, Caroler.all)

  // The third star goes to just those walks that have the second, and that no other walk beats.
  claim if is_finished {
    result.is_fullest()
      == (walked.lost == 0 and walked.moved == 0 and every other: List<Caroler> {
        if score.is_way_home(other, Caroler.all) {
          not score.total(song, other, Caroler.all).beats(result.total)
        }
      })
  }

  var outside = Caroler.all.list(), total = Tally {}
  for verse, who in order {
    invariant total.lost >= 0 and total.moved >= 0
    invariant if is_finished {
      score.are_different(outside)
        and outside.size == song.verses.size - verse
        and score.is_way_home(order[verse..], outside)
        and (every gone in order[..verse] { not outside.has(gone) })
        and walked.lost == total.lost + score.total(song, order[verse..], outside).lost
        and walked.moved == total.moved + score.total(song, order[verse..], outside).moved
        and walked.full_chords
          == total.full_chords + score.total(song, order[verse..], outside).full_chords
    }

    proof if is_finished { score.one_fewer(outside, who) }
    total = total.plus(tally_for(song, outside))
    outside.retain(it => it != who)
  }

  solo = tally_for(song, outside)
  notes = song.verses.sum(verse => verse.notes().size)
  Verdict { soloist: outside[0], notes, solo, total: total.plus(solo), best: best_route(song) }
}

pub fn Verdict.is_solo_whole(self) -> Bool { @solo.is_as_written() }

pub fn Verdict.is_tune_whole(self) -> Bool { @total.is_as_written() }

// Chords that were bought by losing or moving notes of the tune earn nothing.
pub fn Verdict.is_fullest(self) -> Bool {
  @is_tune_whole() and @total.full_chords >= @best.tally.full_chords
}

// So the claims above cover every walk that can be played.
pub proof fn a_finished_walk_is_a_way_home(walk: Walk) {
  require walk.stage == :finished
  claim score.is_way_home(walk.indoors, Caroler.all)

  all_but_one_is_a_way_home(walk.indoors, Caroler.all)
}

proof fn all_but_one_is_a_way_home(order: [Caroler], outside: [Caroler]) {
  require score.are_different(outside) and order.size == outside.size - 1
  require score.are_different(order) and every who in order { outside.has(who) }
  claim score.is_way_home(order, outside)

  if order.first() is some(who) {
    prove not order[1..].has(who)
    all_but_one_is_a_way_home(order[1..], outside.filter(it => it != who))
  }
}
