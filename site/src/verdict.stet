// How a finished walk went.
import ./carol { Carol }
import ./score { Route, Tally, best_route, tally }
import ./singers { Caroler }

pub data Verdict { soloist: Caroler, notes: Int, solo: Tally, total: Tally, best: Route }

// `order` is who went in at each of the seven doors.
pub fn judge(song: Carol, order: [Caroler]) -> Verdict {
  var outside = Caroler.all.list(), total = Tally {}
  for verse, who in order {
    total = total.plus(tally(song.verses[verse], song.choir(outside)))
    outside.retain(it => it != who)
  }

  solo = tally(song.verses[order.size], song.choir(outside))
  notes = song.verses.sum(verse => verse.notes().size)
  Verdict { soloist: outside[0], notes, solo, total: total.plus(solo), best: best_route(song) }
}

pub fn Verdict.is_solo_whole(self) -> Bool { @solo.lost == 0 }

pub fn Verdict.is_tune_whole(self) -> Bool { @total.lost == 0 }

// Chords that were bought with notes of the tune earn nothing.
pub fn Verdict.is_fullest(self) -> Bool {
  @is_tune_whole() and @total.full_chords >= @best.tally.full_chords
}
