// Composes every carol that a link can name. Each has to fit the chart and have a way home that
// loses no note, and together they have to be the carols that they always were.
import codec
import parallel
import sha256 { sha256 }
import /site/src/carol { Carol, Number, compose, highest_number, highest_pitch, lowest_pitch }
import /site/src/relay
import /site/src/singers { Caroler }
import /site/src/transcript { transcript }

// Read the top of site/src/puzzles.tests before you change this.
const pinned = "b49781d1345f86ff"

data Finding { number: Number, is_fair: Bool, digest: [u8; 32] }

fn examine(number: Number) -> Finding {
  song = compose(number)
  var dead_ends = Set<List<Caroler>>()
  is_fair = fits_the_chart(song) and has_way_home(song, Caroler.all, edit dead_ends)
  Finding { number, is_fair, digest: sha256(transcript(song).join("\n")) }
}

fn fits_the_chart(song: Carol) -> Bool {
  song.singers.all(it => lowest_pitch <= it.lowest < it.highest <= highest_pitch)
}

fn has_way_home(song: Carol, outside: [Caroler], edit dead_ends: Set<List<Caroler>>) -> Bool {
  if dead_ends.has(outside) { return false }
  verse = song.verses[song.verses.size - outside.size]
  if not relay.lost_notes(verse, song.choir(outside)).has(true) {
    if outside.size == 1 { return true }
    for who in outside {
      if has_way_home(song, outside.filter(it => it != who), edit dead_ends) { return true }
    }
  }

  dead_ends.add(outside)
  false
}

fn main() -> u8 {
  findings = parallel.filled_by(highest_number, at => examine(at + 1))
  unfair = findings.filter(it => not it.is_fair).map(it => "{it.number}")
  fingerprint = codec.hex(sha256(findings.flat_map(it => it.digest.list()))[..8])
  Console.print("{findings.size} carols, of which {unfair.size} are unfair: [{unfair.join(" ")}]")
  Console.print("Their fingerprint is {fingerprint}, and should be {pinned}.")
  if unfair.is_empty() and fingerprint == pinned { 0 } else { 1 }
}
