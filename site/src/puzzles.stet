// The puzzles, in order.
import ./aim { Aim }
import ./puzzle { Head, Puzzle }
import ./ramp { Door, Drum }

pub const all: List<Puzzle> = [
  Puzzle {
    title: "After You",
    advice: "One head fits through the door, but two don't. Get them there at the same moment.",
    door: Door { x: 400.0, gap: 190.0 },
    heads: [
      Head { who: :king, radius: 57.0, x: 150.0, y: 230.0, answer: Aim { lean: 52, power: 53 } },
      Head { who: :queen, radius: 57.0, x: 560.0, y: 290.0, answer: Aim { lean: -45, power: 29 } },
    ],
    beach_balls: 54,
  },
  Puzzle {
    title: "The Keystone",
    advice: "Two heads can't span this door. Send one to each post, and drop the third between them.",
    door: Door { x: 400.0, gap: 240.0 },
    heads: [
      Head { who: :sun, radius: 54.0, x: 130.0, y: 230.0, answer: Aim { lean: 54, power: 45 } },
      Head { who: :jester, radius: 54.0, x: 360.0, y: 260.0, answer: Aim { lean: 20, power: 23 } },
      Head { who: :moon, radius: 54.0, x: 640.0, y: 250.0, answer: Aim { lean: -50, power: 45 } },
    ],
    beach_balls: 81,
  },
  Puzzle {
    title: "Little and Large",
    advice: "The Cat is too light to shove the others aside, and just wide enough to fill a gap.",
    door: Door { x: 400.0, gap: 240.0 },
    heads: [
      Head { who: :cat, radius: 38.0, x: 120.0, y: 220.0, answer: Aim { lean: 49, power: 55 } },
      Head { who: :king, radius: 68.0, x: 330.0, y: 240.0, answer: Aim { lean: 29, power: 23 } },
      Head { who: :frog, radius: 50.0, x: 660.0, y: 260.0, answer: Aim { lean: -59, power: 44 } },
    ],
    beach_balls: 81,
  },
  Puzzle {
    title: "The Side Door",
    advice: "Everyone starts on the wrong side. One of them has a long way to go to the far post.",
    door: Door { x: 520.0, gap: 235.0 },
    heads: [
      Head { who: :devil, radius: 52.0, x: 110.0, y: 230.0, answer: Aim { lean: 66, power: 88 } },
      Head { who: :queen, radius: 52.0, x: 270.0, y: 230.0, answer: Aim { lean: 59, power: 61 } },
      Head { who: :frog, radius: 52.0, x: 430.0, y: 230.0, answer: Aim { lean: 44, power: 51 } },
    ],
    beach_balls: 108,
  },
  Puzzle {
    title: "Four Abreast",
    advice: "It takes all four. The outer two go first, and the inner two lean on each other.",
    door: Door { x: 400.0, gap: 285.0 },
    heads: [
      Head { who: :frog, radius: 46.0, x: 110.0, y: 240.0, answer: Aim { lean: 54, power: 46 } },
      Head { who: :king, radius: 46.0, x: 290.0, y: 260.0, answer: Aim { lean: 55, power: 21 } },
      Head { who: :queen, radius: 46.0, x: 470.0, y: 220.0, answer: Aim { lean: -14, power: 23 } },
      Head { who: :jester, radius: 46.0, x: 680.0, y: 270.0, answer: Aim { lean: -59, power: 39 } },
    ],
    beach_balls: 108,
  },
  Puzzle {
    title: "Mind the Drum",
    advice: "The drum will hold the Devil up, so roll the other two gently and let them wait for him.",
    door: Door { x: 400.0, gap: 225.0 },
    heads: [
      Head { who: :moon, radius: 50.0, x: 190.0, y: 220.0, answer: Aim { lean: 17, power: 13 } },
      Head { who: :devil, radius: 56.0, x: 470.0, y: 215.0, answer: Aim { lean: -26, power: 0 } },
      Head { who: :cat, radius: 46.0, x: 660.0, y: 270.0, answer: Aim { lean: -90, power: 25 } },
    ],
    drums: [Drum { x: 400.0, y: 345.0, radius: 30.0 }],
    beach_balls: 108,
  },
  Puzzle {
    title: "The Marching Band",
    advice: "Two drums, and three ways down. Slip the middle pair between them.",
    door: Door { x: 390.0, gap: 265.0 },
    heads: [
      Head { who: :sun, radius: 52.0, x: 110.0, y: 220.0, answer: Aim { lean: 24, power: 55 } },
      Head { who: :cat, radius: 40.0, x: 320.0, y: 210.0, answer: Aim { lean: 62, power: 13 } },
      Head { who: :devil, radius: 44.0, x: 480.0, y: 220.0, answer: Aim { lean: -66, power: 12 } },
      Head { who: :moon, radius: 52.0, x: 690.0, y: 220.0, answer: Aim { lean: -34, power: 45 } },
    ],
    drums: [Drum { x: 260.0, y: 320.0, radius: 26.0 }, Drum { x: 530.0, y: 330.0, radius: 26.0 }],
    beach_balls: 135,
  },
  Puzzle {
    title: "The Grand Finale",
    advice: "Five heads and the widest door in town. Build it high in the middle.",
    door: Door { x: 400.0, gap: 340.0 },
    heads: [
      Head { who: :devil, radius: 50.0, x: 90.0, y: 250.0, answer: Aim { lean: 63, power: 38 } },
      Head { who: :queen, radius: 45.0, x: 240.0, y: 220.0, answer: Aim { lean: 71, power: 25 } },
      Head { who: :sun, radius: 44.0, x: 410.0, y: 250.0, answer: Aim { lean: -90, power: 2 } },
      Head { who: :king, radius: 45.0, x: 550.0, y: 210.0, answer: Aim { lean: -58, power: 24 } },
      Head { who: :jester, radius: 50.0, x: 700.0, y: 280.0, answer: Aim { lean: -64, power: 34 } },
    ],
    beach_balls: 135,
  },
]
