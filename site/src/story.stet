// The captions, in order, and what each one asks for.
import ./performance { Performance }
import ./rig { Flyer, Routine, routine_of }
import ./space { centimeter }

pub type Aim = tiles(Int) | both_catch | brush

pub fn Aim.is_met(self, performance: Performance) -> Bool {
  claim if self is :tiles(count) {
    result == (performance.scenes.count(scene => scene.both_fly()) >= count)
  }

  claim if self == :both_catch {
    result == every flyer: Flyer { performance.catches(flyer) }
  }

  claim if self == :brush { result == performance.hands_come_within(12 * centimeter) }

  // Nobody is praised for a catch while one of the two lies in the net.
  claim if self == :both_catch and result {
    every flyer: Flyer {
      performance.scenes[performance.scenes.size - 1].supports.of(flyer) != :net
    }
  }

  match self {
    :tiles(count) => performance.shared_instants().size >= count
    :both_catch => performance.catch_count() == 2
    :brush => performance.closest_pass()?.is_brush() == true
  }
}

pub fn Aim.label(self) -> Text {
  match self {
    :tiles(count) => "{count} tiles"
    :both_catch => "both catch"
    :brush => "hands brush"
  }
}

pub data Challenge { aims: List<Aim>, praise: Text, answer: Routine }

pub data Caption {
  title: Text,
  words: Text,
  challenge: Challenge? = none,
  needs_ghosts: Bool = false,
}

pub fn Challenge.is_won(self, performance: Performance) -> Bool {
  claim result == every aim in @aims { aim.is_met(performance) }

  @aims.all(aim => aim.is_met(performance))
}

pub const captions: List<Caption> = [
  Caption {
    title: "Two arcs, one line",
    words: "The audience sees two arcs. But travel with one flyer, and the other floats by in a "
      + "perfectly straight line. Drag any mosaic to move time.",
  },
  Caption {
    title: "Where did gravity go?",
    words: "It pulls both down alike, so neither sees the other fall. Drag past either end of the "
      + "gold line: as soon as one holds a bar, the path bends and the pace changes.",
  },
  Caption {
    title: "Switch it off",
    words: "Their ghosts feel no gravity, and fly straight. Both flyers fall exactly as far below "
      + "them, so each sees just what a ghost would.",
    needs_ghosts: true,
  },
  Caption {
    title: "Stay a little longer",
    words: "The border has one tile for each instant that both are in flight. Move the sliders to "
      + "lengthen it. There is a net.",
    challenge: Challenge {
      aims: [:tiles(50)],
      praise: "That’s the longest they have ever had.",
      answer: routine_of((93, 110), (91, 99)),
    },
  },
  Caption {
    title: "And still get across",
    words: "Falling together is easy. Keep the border long, and have both of them reach the far bar.",
    challenge: Challenge {
      aims: [:tiles(50), :both_catch],
      praise: "All that time, and both safely over.",
      answer: routine_of((93, 98), (91, 104)),
    },
  },
  Caption {
    title: "Close enough",
    words: "Every night each holds out a hand, and they have never touched. Bring them close "
      + "enough to brush, while both still reach the far bar.",
    challenge: Challenge {
      aims: [:brush, :both_catch],
      praise: "Thirty years. His hand is warm.",
      answer: routine_of((93, 99), (91, 103)),
    },
  },
  Caption {
    title: "Encore",
    words: "Now all of it at once, for as long as it can last. Start high, and let go late.",
    challenge: Challenge {
      aims: [:tiles(60), :brush, :both_catch],
      praise: "“Same time tomorrow?” she says.",
      answer: routine_of((95, 103), (94, 106)),
    },
  },
]
