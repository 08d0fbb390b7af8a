// The twelve animals, in pixels. Each one's shapes are listed from back to front.
import ../rules/animals { Animal }
import ./shapes { Figure, Legs, eye, ink, line, oval, patch }

const cream = "#fff4dc"
const pink = "#f29c9c"
const gold = "#f6c445"
const red = "#d8352a"

pub fn figure_of(animal: Animal) -> read Figure {
  match animal {
    :rat => rat
    :ox => ox
    :tiger => tiger
    :rabbit => rabbit
    :dragon => dragon
    :snake => snake
    :horse => horse
    :goat => goat
    :monkey => monkey
    :rooster => rooster
    :dog => dog
    :pig => pig
  }
}

const rat = Figure {
  length: 36,
  legs: Legs { color: pink, hips: [-16, -28], top: 8, length: 6, width: 2.4 },
  shapes: [
    line(pink, 1.8, "M-33 5 C-44 6 -38 -8 -48 -8"),
    oval("#a9a6b4", -23, 3, 12, 8),
    patch("#bcb9c6", "M-1 0 Q-8 -8 -16 -6 Q-21 1 -15 6 Q-7 6 -1 0Z"),
    oval("#bcb9c6", -16, -8, 5, 5.4),
    oval(pink, -15.6, -8, 3, 3.4),
    oval(pink, -2, 0, 2, 2),
    eye(-8, -1.6),
  ],
}

const ox = Figure {
  length: 92,
  legs: Legs { color: "#6b4a3a", hips: [-38, -47, -73, -82], top: 14, length: 12, width: 7 },
  shapes: [
    line("#6b4a3a", 3, "M-90 0 Q-99 -2 -98 -12"),
    patch(
      "#835a45",
      "M-26 -8 Q-38 -17 -50 -11 L-78 -10 Q-94 -9 -92 8 Q-91 20 -76 20 H-42 Q-24 18 -26 -8Z",
    ),
    oval("#9a6f56", -72, -1, 11, 6),
    patch(cream, "M-29 -13 Q-40 -20 -33 -30 Q-32 -21 -23 -18Z"),
    patch("#946650", "M-8 -7 Q-14 -19 -26 -17 Q-37 -12 -33 1 Q-26 11 -8 7Z"),
    patch(cream, "M-22 -16 Q-13 -20 -14 -29 Q-5 -19 -16 -12Z"),
    oval("#6b4a3a", -35, -9, 6, 3.2),
    oval("#e6c3a5", -8, 0, 8, 7.5),
    oval("#6b4a3a", -4.5, -1.5, 1.3, 1.8),
    oval(cream, -19, -7, 3, 3),
    eye(-18.2, -7),
  ],
}

const tiger = Figure {
  length: 86,
  legs: Legs { color: "#e07f22", hips: [-33, -42, -68, -77], top: 14, length: 12, width: 7 },
  shapes: [
    line("#f2922c", 5, "M-83 3 C-98 2 -88 -16 -99 -17"),
    oval(ink, -99, -17, 3, 2.6),
    patch("#f2922c", "M-24 -6 Q-36 -11 -52 -7 Q-86 -14 -86 7 Q-86 19 -72 19 H-38 Q-22 18 -24 -6Z"),
    patch(
      ink,
      "M-39 -9 l-2 15 l-4 -14Z M-51 -7 l-2 16 l-4 -17Z M-63 -9 l-2 15 l-4 -15Z M-74 -8 l-1 14 l-5 -11Z",
    ),
    oval("#f2922c", -27, -17, 5, 5),
    oval(ink, -27, -17, 2.4, 2.4),
    oval("#f8a23c", -19, -4, 15, 13.5),
    patch(cream, "M-1 0 Q-8 -5 -14 1 Q-22 3 -29 6 Q-18 12 -7 8 Q-1 6 -1 0Z"),
    patch(
      ink,
      "M-16 -17 l-1 6 l-3 -6Z M-34 -7 l10 2 l-10 2Z M-33 1 l9 -2 l-7 5Z M0 -2 v3 l-2 1 l-4 -5Z",
    ),
    oval(cream, -12, -7.5, 3, 2.8),
    eye(-11.2, -7.4),
  ],
}

const rabbit = Figure {
  length: 40,
  legs: Legs { color: "#e8e0dc", hips: [-17, -31], top: 10, length: 7, width: 4 },
  shapes: [
    oval("#ffffff", -39, 1, 4.5, 4.5),
    oval("#f1ebe6", -25, 5, 13, 9),
    patch("#e8e0dc", "M-12 -7 Q-19 -20 -13 -27 Q-6 -19 -8 -7Z"),
    patch("#ffffff", "M-16 -5 Q-29 -14 -27 -24 Q-15 -20 -11 -8Z"),
    line(pink, 2, "M-16 -10 L-23 -19"),
    oval("#ffffff", -10.5, -1, 9.5, 8),
    oval("#fbd5d0", -11, 2.5, 2.8, 2),
    oval(pink, -1.8, 0, 1.8, 1.8),
    eye(-7.5, -3),
  ],
}

const dragon = Figure {
  length: 100,
  legs: Legs { color: "#b92a24", hips: [-40, -47, -78, -84], top: 14, length: 11, width: 4 },
  shapes: [
    patch(gold, "M-96 0 Q-110 -4 -108 -18 Q-103 -12 -100 -19 Q-92 -10 -96 0Z"),
    patch(gold, "M-50 0 l1 -11 l-6 3 l-3 -9 l-5 6 l-6 -6 l-1 9 l-7 -1 l3 10Z"),
    line(red, 13, "M-26 -5 C-38 -4 -34 13 -44 13 S-52 -4 -62 -4 S-72 13 -81 13"),
    line(red, 9, "M-81 14 Q-93 14 -97 -1"),
    line("#f58a5c", 2.5, "M-30 3 C-33 22 -50 20 -55 6 Q-62 -5 -68 7 Q-76 22 -90 14"),
    patch(gold, "M-24 -14 l-15 -4 l4 6 l-9 2 l8 4 l-6 6 l10 0 l-2 8 l12 -4Z"),
    line(cream, 2.6, "M-21 -14 Q-24 -24 -35 -27 M-25 -21 l1 -7"),
    patch(
      "#e8483a",
      "M0 0 Q0 -9 -6 -8 L-11 -7 Q-16 -18 -26 -14 Q-34 -6 -27 4 Q-18 9 -5 7 Q0 6 0 0Z",
    ),
    line(cream, 1.6, "M-3 3 H-16"),
    line(gold, 1.3, "M-6 -5 Q-6 -15 -12 -18"),
    oval(cream, -18, -8, 3.4, 3),
    eye(-17, -8),
  ],
}

const snake = Figure {
  length: 48,
  shapes: [
    line("#8cc63f", 5.5, "M-10 0 C-19 0 -13 13 -21 13 S-25 2 -31 2 S-35 13 -41 13"),
    line("#8cc63f", 3.5, "M-41 13.6 Q-48 13 -49 2"),
    line("#3f7d32", 2, "M-18 5 h4 M-31 0 v4 M-27 7 l3 2 M-38 8 l3 2"),
    oval("#a3d952", -7.5, 0, 7.5, 5.2),
    line("#3f7d32", 0.9, "M-2 2 Q-6 3.4 -9 2"),
    oval(gold, -7, -2.4, 2.6, 2.6),
    eye(-6.6, -2.4),
  ],
}

const horse = Figure {
  length: 88,
  legs: Legs { color: "#a95a2c", hips: [-40, -47, -73, -80], top: 14, length: 14, width: 5 },
  shapes: [
    patch("#46302c", "M-84 -2 Q-98 -14 -104 6 Q-97 2 -95 10 Q-92 2 -85 5Z"),
    patch("#46302c", "M-20 -22 Q-36 -28 -41 -16 Q-48 -14 -53 -4 L-36 -2Z"),
    oval("#c26c35", -60, 7, 28, 13),
    patch("#c26c35", "M-22 -19 Q-36 -20 -47 0 L-36 15 Q-25 8 -21 -6Z"),
    patch("#cf7b41", "M-21 -18 l-2 -11 l-6 11 Q-32 -6 -21 -2 L-8 5 L-2 -4Z"),
    line(cream, 2.4, "M-17 -14 L-6 -5"),
    oval("#ecc9a6", -6, 0, 6, 5.5),
    oval("#46302c", -3.6, -1, 1, 1.4),
    eye(-20, -10.5),
  ],
}

const goat = Figure {
  length: 62,
  legs: Legs { color: "#cfc3ac", hips: [-28, -34, -49, -55], top: 12, length: 11, width: 3.6 },
  shapes: [
    patch("#e9dfc9", "M-58 2 l-7 -10 l11 4Z"),
    oval("#e9dfc9", -41, 6, 20, 11.5),
    line("#cfc3ac", 1.4, "M-36 0 q-3 4 -6 0 M-46 2 q-3 4 -6 0"),
    line("#e9dfc9", 11, "M-19 -5 L-28 6"),
    line("#b98b4e", 4, "M-16 -12 C-17 -25 -32 -25 -33 -14"),
    patch("#cfc3ac", "M-4 3 l-3 11 l-6 -11Z"),
    patch("#f8f1e0", "M0 0 Q-1 -4 -8 -9 Q-16 -16 -23 -10 Q-26 0 -15 4 Q-1 7 0 0Z"),
    oval("#cfc3ac", -25, -6, 5.5, 2.5),
    oval(pink, -2, -0.4, 2, 1.8),
    eye(-12.5, -5.5),
  ],
}

const monkey = Figure {
  length: 54,
  legs: Legs { color: "#9a6428", hips: [-24, -29, -43, -48], top: 12, length: 10, width: 4 },
  shapes: [
    line("#b67a33", 3.2, "M-51 4 C-68 2 -68 -19 -57 -18 C-50 -17 -52 -9 -58 -11"),
    oval("#b67a33", -36, 6, 18, 10.5),
    oval("#c4873c", -14, -5, 12, 12),
    oval("#fbd7b4", -9.5, -6.5, 6.5, 6),
    oval("#fbd7b4", -7.5, 0.5, 7.5, 5.5),
    oval("#fbd7b4", -23, -5, 4, 4.6),
    oval("#e0a37e", -23, -5, 1.8, 2.4),
    line("#9a6428", 1, "M-3 2.4 Q-7 4.6 -11 2"),
    eye(-11.5, -6.5),
    eye(-6, -6.5),
  ],
}

const rooster = Figure {
  length: 40,
  legs: Legs { color: gold, hips: [-20, -26], top: 12, length: 8, width: 1.8 },
  shapes: [
    line("#1d3f66", 4, "M-32 3 Q-40 -10 -47 -1"),
    line("#35b58a", 4, "M-31 1 Q-35 -20 -46 -12"),
    oval("#c9532b", -23, 5, 12, 9),
    oval("#8f3320", -25, 4, 7, 4.4),
    patch(red, "M-7 -5 q2 -8 -3 -6 q-2 -7 -5 -1 q-7 -2 -3 7Z"),
    oval(red, -7.5, 5, 2.2, 3.6),
    patch("#ffdf8e", "M-6 0 Q-6 -7 -12 -7 Q-19 -6 -20 4 l3 -1 l1 6 l3 -3 l3 3Z"),
    patch("#f5a623", "M0 -0.6 v1.2 L-7 3 V-3Z"),
    eye(-10.5, -2),
  ],
}

const dog = Figure {
  length: 62,
  legs: Legs { color: cream, hips: [-27, -33, -49, -55], top: 12, length: 10, width: 4.4 },
  shapes: [
    line("#66708a", 5, "M-58 2 Q-68 -3 -65 -13"),
    oval(cream, -65, -13, 2.8, 3.2),
    oval("#66708a", -41, 6, 20, 11),
    line(red, 4, "M-28 -2 Q-26 7 -19 9"),
    patch("#7a859f", "M-11 -11 l-4 -12 l-6 9 l-6 -8 l-1 16Z"),
    oval("#7a859f", -18, -4, 10.5, 10.5),
    patch(cream, "M-1 -2 L-10 -5 Q-16 -1 -24 3 Q-16 9 -6 5 Q-1 4 -1 -2Z"),
    oval(pink, -9, 6.5, 2.2, 3),
    oval(ink, -2.6, -0.4, 2.6, 2.4),
    oval(cream, -14, -7, 2.8, 2.8),
    eye(-13.4, -7),
  ],
}

const pig = Figure {
  length: 60,
  legs: Legs { color: "#ea9599", hips: [-23, -30, -45, -52], top: 14, length: 8, width: 5 },
  shapes: [
    line("#f6adb0", 2, "M-58 0 c-9 1 -8 -9 -4 -7 s-3 6 -6 -2"),
    oval("#f6adb0", -37, 5, 23, 14),
    oval("#ea9599", -45, -1, 6, 4),
    oval("#fbbfc0", -17, -2, 12.5, 11.5),
    patch("#e57f88", "M-16 -11 Q-18 -21 -26 -19 Q-28 -12 -23 -7Z"),
    patch("#e57f88", "M-7 -4.5 H-2 Q0 -4.5 0 0 T-2 4.5 H-7 Q-9 0 -7 -4.5Z"),
    oval("#9c4550", -3, 0, 0.9, 1.7),
    oval("#f6a0a6", -17, 3, 3.4, 2.4),
    eye(-12.5, -5),
  ],
}
