// Looks ahead at the verses that haven't been sung.
import ./carol { Carol }
import ./octaves { Fate, count_lost, count_moved, fates }
import ./singers { Caroler }

// Says what would become of each note, if the verse went to the best choir of its size that can be
// made from `available`. Each verse is judged by itself, so two that are both in reach may still
// need singers who can't both be kept.
pub fn forecast(song: Carol, verse: Int, available: [Caroler]) -> List<Fate> {
  require 0 <= verse < song.verses.size
  spec size = song.verses.size - verse

  // It never promises too much: some choir of that size loses and moves just these notes.
  claim if available.size >= size {
    any members: List<Caroler> {
      members.size == size
        and is_drawn_from(members, available)
        and result == fates(song.verses[verse], song.choir(members))
    }
  }

  // Nor does it give a false alarm: no choir of that size loses fewer, or as few and moves fewer.
  claim every members: List<Caroler> {
    if members.size == size and is_drawn_from(members, available) {
      is_no_worse(result, fates(song.verses[verse], song.choir(members)))
    }
  }

  var best = List.filled(song.verses[verse].notes().size, Fate.lost)
  choirs = groups(available, song.verses.size - verse)
  for at, members in choirs {
    invariant at == 0
      or any done in 0..at { best == fates(song.verses[verse], song.choir(choirs[done])) }

    invariant every done in 0..at {
      is_no_worse(best, fates(song.verses[verse], song.choir(choirs[done])))
    }

    outcome = fates(song.verses[verse], song.choir(members))
    if harm(outcome) == (0, 0) { return outcome }
    if at == 0 or harm(outcome) < harm(best) { best = outcome }
  }

  best
}

fn harm(outcome: [Fate]) -> (Int, Int) { (count_lost(outcome), count_moved(outcome)) }

spec fn is_no_worse(outcome: [Fate], other: [Fate]) -> Bool {
  lost = outcome.count(it => it is :lost)
  lost < other.count(it => it is :lost)
    or (lost == other.count(it => it is :lost)
      and outcome.count(it => it is :moved(_)) <= other.count(it => it is :moved(_)))
}

// Every way to choose this many of them.
fn groups(members: [Caroler], size: Int) -> List<List<Caroler>> {
  proved require size >= 0
  claim every group in result { group.size == size and is_drawn_from(group, members) }
  claim every group: List<Caroler> {
    if group.size == size and is_drawn_from(group, members) { result.has(group) }
  }

  claim if members.size >= size { result.size > 0 }

  if size == 0 { return [[]] }
  if members.size < size { return [] }
  groups(members[1..], size - 1).map(rest => [members[0]] + rest) + groups(members[1..], size)
}

// Whether the group is what's left of the line when some of them, or none, have stepped out.
spec fn is_drawn_from(group: [Caroler], line: [Caroler]) -> Bool {
  decreases line.size
  claim if result { group.size <= line.size }

  if group.size == 0 { return true }
  if line.size == 0 { return false }
  is_drawn_from(group, line[1..]) or (group[0] == line[0] and is_drawn_from(group[1..], line[1..]))
}
