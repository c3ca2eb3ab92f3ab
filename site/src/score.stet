// How well a verse goes with a given choir, and the best that a whole walk could go.
import ./carol { Carol }
import ./music { Verse }
import ./octaves { count_lost, count_moved }
import ./relay
import ./rendition { render }
import ./singers { Caroler, Singer }

part proofs/score

pub data Tally { lost: Int = 0, moved: Int = 0, full_chords: Int = 0 }

pub fn Tally.plus(self, other: Tally) -> Tally {
  Tally {
    lost: @lost + other.lost,
    moved: @moved + other.moved,
    full_chords: @full_chords + other.full_chords,
  }
}

// How many notes weren't sung as written. For the stars, a moved note is as bad as a lost one.
pub fn Tally.spoiled(self) -> Int { @lost + @moved }

pub fn Tally.is_as_written(self) -> Bool { @spoiled() == 0 }

pub fn tally(verse: Verse, choir: [Singer]) -> Tally {
  // It counts just the notes that go unsung when the verse is rendered, and those that are sung at
  // another pitch than the written one.
  claim result.lost == render(verse, choir).count(step => step.voices.is_empty())
  claim result.moved == render(verse, choir).count(step => {
    step.voices.any(sung => sung.is_melody and sung.pitch != step.note.pitch)
  })

  claim result.full_chords == render(verse, choir).count(step => step.is_full())

  // Moving wins no star and costs none: a verse is spoiled just if, as written, it would lose a
  // note.
  claim if octaves.fates(verse, choir) returns _ and relay.lost_notes(verse, choir) returns losses {
    (result.lost + result.moved > 0) == losses.has(true)
  }

  steps = render(verse, choir)
  fates = steps.map(step => step.fate())
  prove fates == octaves.fates(verse, choir)
  prove (count_lost(fates) + count_moved(fates) > 0) == fates.any(fate => fate != :as_written)
  Tally {
    lost: count_lost(fates),
    moved: count_moved(fates),
    full_chords: steps.count(step => step.is_full()),
  }
}

// `order` is who goes in at each door.
pub data Route { order: List<Caroler> = [], tally: Tally = Tally {} }

// The route that spoils the fewest notes, and among those has the most full chords.
pub fn best_route(carol: Carol) -> Route {
  require carol.verses.size == Caroler.all.size
  claim is_best(result, carol, Caroler.all)

  var known = Map<List<Caroler>, Route>()
  best_from(carol, Caroler.all, edit known)
}

// Many routes lead to the same choir, so `known` keeps the best way on from each.
fn best_from(carol: Carol, outside: [Caroler], edit known: Map<List<Caroler>, Route>) -> Route {
  proved require outside.size > 0 and are_different(outside) and are_best(known, carol)
  claim is_best(result, carol, outside) and are_best(known, carol)

  if known.get(outside) is some(route) { return route }
  var routes = List<Route>()
  if outside.size > 1 {
    for at, who in outside {
      invariant are_best(known, carol) and routes.size == at
      invariant every done in 0..at { is_best_after(routes[done], outside[done], carol, outside) }

      rest = best_from(carol, outside.filter(it => it != who), edit known)
      routes.push(Route { order: [who] + rest.order, tally: rest.tally })
    }
  }

  var best = routes.min_by(it => (it.tally.spoiled(), -it.tally.full_chords)) else Route {}
  spec chosen = best
  best.tally = best.tally.plus(tally_for(carol, outside))
  proof best_of_the_best(best, chosen, routes, carol, outside)
  known[outside] = best
  best
}

// How the verse for a choir of this size goes.
pub fn tally_for(carol: Carol, outside: [Caroler]) -> Tally {
  tally(carol.verses[carol.verses.size - outside.size], carol.choir(outside))
}

pub spec data Total { lost: Int, moved: Int, full_chords: Int }

// At each door one of those who are still out goes in, until only one is left.
pub spec fn is_way_home(order: [Caroler], outside: [Caroler]) -> Bool {
  who = order.first() else return outside.size == 1
  outside.size > 1 and outside.has(who) and is_way_home(order[1..], outside.filter(it => it != who))
}

// How the rest of the walk goes, if these are outside and they go in in this order.
pub spec fn total(carol: Carol, order: [Caroler], outside: [Caroler]) -> Total {
  here = tally_for(carol, outside)
  who = order.first() else return as_total(here)
  rest = total(carol, order[1..], outside.filter(it => it != who))
  Total {
    lost: here.lost + rest.lost,
    moved: here.moved + rest.moved,
    full_chords: here.full_chords + rest.full_chords,
  }
}

spec fn as_total(tally: Tally) -> Total {
  Total { lost: tally.lost, moved: tally.moved, full_chords: tally.full_chords }
}

pub spec fn Total.is_tallied_as(self, tally: Tally) -> Bool {
  @lost == tally.lost and @moved == tally.moved and @full_chords == tally.full_chords
}

pub spec fn Total.beats(self, tally: Tally) -> Bool {
  @lost + @moved < tally.lost + tally.moved
    or (@lost + @moved == tally.lost + tally.moved and @full_chords > tally.full_chords)
}

// The route is a real way home, its tally is what following it gives, and no other beats that.
pub spec fn is_best(route: Route, carol: Carol, outside: [Caroler]) -> Bool {
  opaque

  is_way_home(route.order, outside)
    and route.tally.lost >= 0
    and route.tally.moved >= 0
    and total(carol, route.order, outside).is_tallied_as(route.tally)
    and every other: List<Caroler> {
      if is_way_home(other, outside) { not total(carol, other, outside).beats(route.tally) }
    }
}

pub spec fn are_different(members: [Caroler]) -> Bool {
  every who: Caroler { members.count(it => it == who) <= 1 }
}
