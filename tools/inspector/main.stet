// Plays every routine that the sliders allow, and reports each rule that any of them breaks.
import parallel
import /site/src/address { write_routine }
import /site/src/performance { Performance }
import /site/src/rig {
  Pair, Part, Routine, earliest_release, highest_perch, latest_release, lowest_perch,
}
import ./rules { Rule, broken_rules }

data Breach { rule: Rule, routine: Routine }

fn every_part() -> List<Part> {
  var parts = List<Part>()
  for height in lowest_perch..=highest_perch {
    for release in earliest_release..=latest_release { parts.push(Part { height, release }) }
  }

  parts
}

fn breaches_in(routine: Routine) -> List<Breach> {
  broken_rules(Performance(routine)).map(rule => Breach { rule, routine })
}

fn main() -> u8 {
  parts = every_part()
  routines = parts.flat_map(galla => parts.map(teo => Pair { galla, teo }))
  breaches = parallel.map(routines, breaches_in).flat_map(found => found)
  for rule in Rule.all {
    first = breaches.first_where(breach => breach.rule == rule) else continue
    count = breaches.count(breach => breach.rule == rule).with_noun("routine", "routines")
    Console.print("{rule.name} is broken by {count}, such as {write_routine(first.routine)}.")
  }

  Console.print("Played {routines.size.with_commas()} routines.")
  if breaches.is_empty() { 0 } else { 1 }
}

expect every_part().size == 21 * 51
