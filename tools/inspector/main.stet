// Plays every routine that the sliders allow, and reports each rule that any of them breaks.
import parallel
import /site/src/address { write_routine }
import /site/src/performance { Performance }
import /site/src/rig {
  Pair, Part, Routine, earliest_release, highest_perch, latest_release, lowest_perch, pair,
}
import ./rules { Rule, broken_rules }
import ./textbook { solo }

data Breach { rule: Rule, routine: Routine }

fn every_part() -> List<Part> {
  var parts = List<Part>()
  for height in lowest_perch..=highest_perch {
    for release in earliest_release..=latest_release { parts.push(Part { height, release }) }
  }

  parts
}

// A solo doesn't depend on the partner, so each is only worked out once.
fn breaches_among(parts: [Part]) -> List<Breach> {
  solos = pair(flyer => parts.map(part => solo(flyer, part)))
  by_routine = parallel.filled_by(parts.size * parts.size, number => {
    (hers, his) = (number / parts.size, number % parts.size)
    routine = Pair { galla: parts[hers], teo: parts[his] }
    expected = Pair { galla: solos.galla[hers][..], teo: solos.teo[his][..] }
    broken_rules(Performance(routine), expected).map(rule => Breach { rule, routine })
  })

  by_routine.flat_map(breaches => breaches)
}

fn main() -> u8 {
  parts = every_part()
  breaches = breaches_among(parts)
  for rule in Rule.all {
    first = breaches.first_where(breach => breach.rule == rule) else continue
    count = breaches.count(breach => breach.rule == rule).with_noun("routine", "routines")
    Console.print("{rule.name} is broken by {count}, such as {write_routine(first.routine)}.")
  }

  Console.print("Played {(parts.size * parts.size).with_commas()} routines.")
  if breaches.is_empty() { 0 } else { 1 }
}

expect every_part().size == 21 * 51
