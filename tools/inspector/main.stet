// Plays every routine that the sliders allow, and reports each rule that any of them breaks.
import parallel
import /site/src/address { write_routine }
import /site/src/performance { Performance }
import /site/src/rig {
  Flyer, Pair, Part, Routine, earliest_release, highest_perch, latest_release, lowest_perch, pair,
}
import ./rules { Rule, broken_rules }
import ./textbook { solo }

// Every routine has to go on moving exactly as it does, since visitors keep and send their
// addresses. Only a ticket that changes the motion may change this.
const agreed_fingerprint: u64 = 5_358_877_174_631_882_178

data Report { routine: Routine, broken: List<Rule>, fingerprint: u64 }

fn every_part() -> List<Part> {
  var parts = List<Part>()
  for height in lowest_perch..=highest_perch {
    for release in earliest_release..=latest_release { parts.push(Part { height, release }) }
  }

  parts
}

// A solo doesn't depend on the partner, so each is only worked out once.
fn reports_on(parts: [Part]) -> List<Report> {
  solos = pair(flyer => parts.map(part => solo(flyer, part)))
  parallel.filled_by(parts.size * parts.size, number => {
    (hers, his) = (number / parts.size, number % parts.size)
    routine = Pair { galla: parts[hers], teo: parts[his] }
    expected = Pair { galla: solos.galla[hers][..], teo: solos.teo[his][..] }
    played = Performance(routine)
    Report { routine, broken: broken_rules(played, expected), fingerprint: fingerprint_of(played) }
  })
}

// A hash of where each flyer and bar is at every instant, and what has hold of each flyer.
fn fingerprint_of(performance: Performance) -> u64 {
  var hash: u64 = 0
  for scene in performance.scenes {
    for flyer in Flyer.all {
      (place, bar) = (scene.place(flyer), scene.bars.of(flyer).at)
      for number in [place.x, place.y, bar.x, bar.y, Int(scene.supports.of(flyer))] {
        hash = mixed(hash, u64.wrap(number))
      }
    }
  }

  hash
}

fn mixed(hash: u64, number: u64) -> u64 { (hash ^ number) *% 1_099_511_628_211 }

fn main() -> u8 {
  reports = reports_on(every_part())
  for rule in Rule.all {
    first = reports.first_where(report => report.broken.has(rule)) else continue
    count = reports.count(report => report.broken.has(rule)).with_noun("routine", "routines")
    Console.print("{rule.name} is broken by {count}, such as {write_routine(first.routine)}.")
  }

  var fingerprint: u64 = 0
  for report in reports { fingerprint = mixed(fingerprint, report.fingerprint) }
  is_unchanged = fingerprint == agreed_fingerprint
  if not is_unchanged {
    Console.print("The motion has changed. Its fingerprint is {fingerprint}.")
  }

  Console.print("Played {reports.size.with_commas()} routines.")
  if is_unchanged and reports.all(report => report.broken.is_empty()) { 0 } else { 1 }
}

expect every_part().size == 21 * 51
