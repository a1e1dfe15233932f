// The first towers, which bring in the rules one at a time.
import ../rules/tower { Balcony, Cloud, Direction, Thickness, Tint, Tower, Width }

// `head_start` is how many of the tower's clouds are on the pole when it's first opened.
pub data Level { title: Text, advice: Text, head_start: Size = 0, tower: Tower }

fn even(tint: Tint, thickness: Thickness, width: Width, lasts_past_start: Int) -> Cloud {
  Cloud { tint, thickness, width, lasts_past_start }
}

fn lopsided(tint: Tint, thickness: Thickness, width: Width, lasts_past_start: Int) -> Cloud {
  Cloud { tint, thickness, width, lasts_past_start, is_lopsided: true }
}

fn at(height: Int, direction: Direction) -> Balcony { Balcony { height, direction } }

pub const levels: List<Level> = [
  Level {
    title: "First Light",
    advice: "Pip has breakfast to deliver. Her stair has to pass each balcony at just the right "
      + "height and direction. Thread the last two clouds on to the pole, and send her up.",
    head_start: 3,
    tower: Tower {
      clouds: [
        even(:rose, 1, 1, 15), even(:apricot, 2, 2, 15), even(:butter, 1, 3, 15),
        even(:sky, 2, 3, 15), even(:violet, 1, 2, 15),
      ],
      balconies: [at(4, :west), at(7, :south_east)],
      headroom: 2,
      noon: 15,
    },
  },
  Level {
    title: "Two Orders of Toast",
    advice: "Every step rests on the ones below it, so one change shifts all the rest. Drag "
      + "the steps to try another order.",
    tower: Tower {
      clouds: [
        even(:rose, 1, 2, 14), even(:apricot, 2, 3, 14), even(:butter, 3, 1, 14),
        even(:sky, 3, 4, 14), even(:violet, 2, 1, 14),
      ],
      balconies: [at(8, :north), at(11, :north_east)],
      headroom: 2,
      noon: 14,
    },
  },
  Level {
    title: "A Warm Morning",
    advice: "Some clouds melt early. Pip crosses one slice a minute, and a cloud has to last "
      + "until she has passed.",
    tower: Tower {
      clouds: [
        even(:rose, 1, 3, 12), even(:apricot, 3, 4, 6), even(:butter, 3, 3, 18),
        even(:sky, 2, 2, 18), even(:violet, 2, 3, 18),
      ],
      balconies: [at(8, :south_east), at(11, :south_west)],
      headroom: 2,
      noon: 18,
    },
  },
  Level {
    title: "Widdershins",
    advice: "A lopsided cloud can be flipped. The stair then winds the other way, from that "
      + "step up. You won't always need every cloud.",
    tower: Tower {
      clouds: [
        lopsided(:rose, 3, 1, 11), even(:apricot, 1, 2, 11), even(:butter, 3, 2, 11),
        even(:sky, 2, 1, 11), even(:violet, 2, 2, 11),
      ],
      balconies: [at(7, :north_west), at(10, :east)],
      headroom: 2,
      noon: 11,
    },
  },
  Level {
    title: "A Tall Stack",
    advice: "With pancakes on her head, Pip needs more headroom. Wide, thin steps bring the "
      + "stair back over itself too soon.",
    tower: Tower {
      clouds: [
        even(:rose, 4, 3, 17), even(:apricot, 4, 4, 17), even(:butter, 2, 3, 17),
        even(:sky, 1, 2, 17), even(:violet, 2, 2, 17),
      ],
      balconies: [at(8, :south_east), at(13, :west)],
      headroom: 3,
      noon: 17,
    },
  },
  Level {
    title: "Overslept",
    advice: "It's nearly noon, and noon is too late. The long way round won't do today.",
    tower: Tower {
      clouds: [
        even(:rose, 2, 3, 8), even(:apricot, 3, 1, 8), even(:butter, 2, 4, 8),
        even(:mint, 2, 1, 8), lopsided(:sky, 1, 1, 8), lopsided(:violet, 2, 2, 8),
      ],
      balconies: [at(6, :north), at(9, :south_east)],
      headroom: 2,
      noon: 8,
    },
  },
  Level {
    title: "The Switchback",
    advice: "A flip partway up sends the stair back over itself. Turn on a step that's one "
      + "slice wide, and at least as thick as Pip is tall.",
    tower: Tower {
      clouds: [
        lopsided(:rose, 3, 3, 16), even(:apricot, 2, 3, 16), even(:butter, 1, 2, 16),
        even(:sky, 2, 1, 16), even(:violet, 1, 4, 16),
      ],
      balconies: [at(6, :south), at(9, :south_east)],
      headroom: 2,
      noon: 16,
    },
  },
  Level {
    title: "Pancakes for Three",
    advice: "Work on the lowest balcony first, but keep an eye on what's melting.",
    tower: Tower {
      clouds: [
        even(:rose, 1, 2, 15), even(:apricot, 1, 1, 22), even(:butter, 2, 4, 22),
        even(:lime, 3, 3, 9), even(:mint, 3, 4, 13), even(:sky, 2, 1, 22),
        even(:violet, 1, 3, 22),
      ],
      balconies: [at(5, :south_west), at(9, :north), at(12, :south_east)],
      headroom: 3,
      noon: 22,
    },
  },
  Level {
    title: "There and Back",
    advice: "Two clouds are lopsided, which doesn't mean that both should be flipped.",
    tower: Tower {
      clouds: [
        lopsided(:rose, 3, 3, 9), lopsided(:apricot, 1, 1, 12), even(:butter, 2, 2, 12),
        even(:lime, 2, 1, 12), even(:mint, 1, 2, 12), even(:sky, 1, 4, 12),
        even(:violet, 3, 2, 3),
      ],
      balconies: [at(4, :north), at(9, :south), at(12, :north_west)],
      headroom: 2,
      noon: 12,
    },
  },
  Level {
    title: "The Tallest Order",
    advice: "Someone has asked for double pancakes. Mind your head.",
    tower: Tower {
      clouds: [
        lopsided(:rose, 3, 2, 4), even(:apricot, 4, 2, 4), even(:butter, 2, 3, 19),
        even(:lime, 3, 1, 19), lopsided(:mint, 1, 1, 14), even(:sky, 2, 4, 19),
        even(:iris, 2, 2, 19), even(:violet, 1, 2, 19),
      ],
      balconies: [at(9, :south_east), at(12, :north_west), at(17, :south)],
      headroom: 4,
      noon: 19,
    },
  },
  Level {
    title: "Zigzag",
    advice: "This stair changes its mind twice. Save the narrow clouds for the corners.",
    tower: Tower {
      clouds: [
        even(:rose, 3, 1, 17), even(:apricot, 2, 4, 17), lopsided(:butter, 2, 1, 9),
        lopsided(:lime, 1, 3, 17), even(:mint, 3, 2, 17), even(:sky, 1, 1, 17),
        even(:iris, 3, 3, 10), lopsided(:violet, 2, 2, 5),
      ],
      balconies: [at(8, :south_east), at(13, :north_west), at(16, :north)],
      headroom: 2,
      noon: 17,
    },
  },
  Level {
    title: "High Noon",
    advice: "Four breakfasts, ten clouds, one way up, and not a minute to spare.",
    tower: Tower {
      clouds: [
        even(:rose, 2, 3, 22), lopsided(:apricot, 1, 4, 17), even(:butter, 2, 1, 22),
        lopsided(:lime, 4, 1, 22), even(:mint, 1, 2, 11), even(:sky, 3, 1, 22),
        even(:iris, 2, 4, 22), even(:violet, 3, 3, 3), even(:cocoa, 3, 2, 22),
        lopsided(:pearl, 1, 1, 21),
      ],
      balconies: [at(8, :south_east), at(13, :east), at(16, :north), at(20, :north_east)],
      headroom: 3,
      noon: 22,
    },
  },
]
