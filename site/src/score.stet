// How well a verse goes with a given choir, and the best that a whole walk could go.
import ./arrange { arrange }
import ./carol { Carol }
import ./music { Verse }
import ./singers { Caroler, Singer }

pub data Tally { lost: Int = 0, full_chords: Int = 0 }

pub fn Tally.plus(self, other: Tally) -> Tally {
  Tally { lost: @lost + other.lost, full_chords: @full_chords + other.full_chords }
}

pub fn tally(verse: Verse, choir: [Singer]) -> Tally {
  sheets = verse.phrases.map(phrase => arrange(phrase.notes, choir))
  Tally { lost: sheets.sum(it => it.lost()), full_chords: sheets.sum(it => it.full_chords()) }
}

// `order` is who goes in at each door.
pub data Route { order: List<Caroler> = [], tally: Tally = Tally {} }

// The route that loses the fewest notes, and among those has the most full chords.
pub fn best_route(carol: Carol) -> Route {
  var known = Map<List<Caroler>, Route>()
  best_from(carol, Caroler.all, edit known)
}

// Many routes lead to the same choir, so `known` keeps the best way on from each.
fn best_from(carol: Carol, outside: [Caroler], edit known: Map<List<Caroler>, Route>) -> Route {
  if known.get(outside) is some(route) { return route }
  var routes = List<Route>()
  for who in outside {
    if outside.size == 1 { break }
    rest = best_from(carol, outside.filter(it => it != who), edit known)
    routes.push(Route { order: [who] + rest.order, tally: rest.tally })
  }

  var best = routes.min_by(it => (it.tally.lost, -it.tally.full_chords)) else Route {}
  verse = carol.verses[carol.verses.size - outside.size]
  best.tally = best.tally.plus(tally(verse, carol.choir(outside)))
  known[outside] = best
  best
}
