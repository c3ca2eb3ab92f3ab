// Looks ahead at the verses that haven't been sung.
import ./carol { Carol }
import ./music { Verse }
import ./relay
import ./singers { Caroler, Singer }

// Says of each note whether it would be lost, if the verse went to the best choir of its size that
// can be made from `available`. Each verse is judged by itself, so two that are both in reach may
// still need singers who can't both be kept.
pub fn forecast(song: Carol, verse: Int, available: [Caroler]) -> List<Bool> {
  var best = List.filled(song.verses[verse].notes().size, true)
  for members in groups(available, song.verses.size - verse) {
    losses = lost_notes(song.verses[verse], song.choir(members))
    if not losses.has(true) { return losses }
    if losses.count(it => it) < best.count(it => it) { best = losses }
  }

  best
}

fn lost_notes(verse: Verse, choir: [Singer]) -> List<Bool> {
  verse.phrases.flat_map(phrase => relay.plan(phrase.notes, choir).map(lead => lead is none))
}

// Every way to choose this many of them.
fn groups(members: [Caroler], size: Int) -> List<List<Caroler>> {
  if size == 0 { return [[]] }
  if members.size < size { return [] }
  groups(members[1..], size - 1).map(rest => [members[0]] + rest) + groups(members[1..], size)
}
