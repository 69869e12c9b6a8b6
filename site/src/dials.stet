// The two things that a slider can change about a flyer's part.
import ./performance { Performance }
import ./rig { Flyer, Routine, earliest_release, highest_perch, latest_release, lowest_perch }

pub table Dial | verb: Str     | low: Int         | high: Int {
  height       | "starts from" | lowest_perch     | highest_perch
  release      | "lets go at"  | earliest_release | latest_release
}

pub fn Dial.reading(self, routine: Routine, flyer: Flyer) -> Int {
  match self {
    :height => routine.of(flyer).height
    :release => routine.of(flyer).release
  }
}

pub fn Dial.turned(self, routine: Routine, flyer: Flyer, to: Int) -> Routine {
  require @low <= to <= @high

  // One slider never moves another.
  claim every dial: Dial {
    every whose: Flyer {
      dial.reading(result, whose)
        == if dial == self and whose == flyer { to } else { dial.reading(routine, whose) }
    }
  }

  var changed = routine
  match self {
    :height => changed.of(flyer).height = to
    :release => changed.of(flyer).release = to
  }

  changed
}

pub type Catchers = both | galla | teo | neither

// Who would reach the far bar at each setting of one dial, from the lowest, if no other were moved.
pub fn Dial.forecast(self, routine: Routine, flyer: Flyer) -> List<Catchers> {
  claim result.size == @high - @low + 1
  claim every notch, mark in result {
    tells_the_truth(mark, Performance(@turned(routine, flyer, @low + notch)))
  }

  List.filled_by(@high - @low + 1, notch => {
    performance = Performance(@turned(routine, flyer, @low + notch))
    catchers(performance.catches(:galla), performance.catches(:teo))
  })
}

spec fn tells_the_truth(mark: Catchers, performance: Performance) -> Bool {
  (mark is :both | :galla) == performance.catches(:galla)
    and (mark is :both | :teo) == performance.catches(:teo)
}

table catchers(galla_catches: Bool, teo_catches: Bool) -> Catchers {
  true  | true  => :both
  true  | false => :galla
  false | true  => :teo
  false | false => :neither
}
