// Why no way home beats the best: each begins by sending someone in, and can then do no better
// than the best route for those who are left.
part of score

spec fn are_best(known: Map<List<Caroler>, Route>, carol: Carol) -> Bool {
  every outside, route in known { is_best(route, carol, outside) }
}

spec fn is_best_after(route: Route, who: Caroler, carol: Carol, outside: [Caroler]) -> Bool {
  route.order.first() == who
    and is_best(
      Route { order: route.order[1..], tally: route.tally },
      carol,
      outside.filter(it => it != who),
    )
}

pub proof fn one_fewer(outside: [Caroler], who: Caroler) {
  require are_different(outside) and outside.has(who)
  claim are_different(outside.filter(it => it != who))
  claim outside.filter(it => it != who).size == outside.size - 1
}

proof fn best_of_the_best(
  best: Route,
  chosen: Route,
  routes: [Route],
  carol: Carol,
  outside: [Caroler],
) {
  require outside.size > 0 and best.order == chosen.order
  require best.tally.lost >= 0 and best.tally.moved >= 0
  require best.tally.lost == chosen.tally.lost + tally_for(carol, outside).lost
  require best.tally.moved == chosen.tally.moved + tally_for(carol, outside).moved
  require best.tally.full_chords == chosen.tally.full_chords + tally_for(carol, outside).full_chords
  require if outside.size == 1 {
    chosen == Route {}
  } else {
    routes.size == outside.size and routes.has(chosen) and every at, route in routes {
      is_best_after(route, outside[at], carol, outside)
        and not as_total(route.tally).beats(chosen.tally)
    }
  }

  claim is_best(best, carol, outside)
}
