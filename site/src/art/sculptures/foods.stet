import ../drawing { cream, ink }
import ./shape { Shape }

pub const doughnut: List<Shape> = [
  :solid(cream, "M46 166h108v32h-108z"),
  :solid("#7cc6d6", "M54 180h34v12h-34zM112 180h34v12h-34z"),
  :solid(
    "#e0a257",
    "M22 84a78 78 0 1 1 156 0a78 78 0 1 1-156 0zM78 84a22 22 0 1 0 44 0a22 22 0 1 0-44 0z",
  ),
  :patch(
    "#ff7fb0",
    "M28 84a72 72 0 1 1 144 0q2 24-14 26t-14 20t-24 10t-24 4t-24-10t-20-16t-24-34zM70 84a30 30 0 1 0 60 0a30 30 0 1 0-60 0z",
  ),
  :line("#ffc4dc", 6, "M44 66q8-26 32-36"),
  :line("white", 4, "M96 26l8 3M148 66l4 8M56 98l7 4M116 124l7-4"),
  :line("#ffe14d", 4, "M122 36l7-3M56 78l3-7M142 98l7-3M84 126l7 4"),
  :line("#3fb7d9", 4, "M82 46l7-4M136 50l2 8M68 112l-2 7M158 84l1 7M110 44l6 3"),
  :solid("#e23b2e", "M38 160h124l-5 12h-114z"),
]

pub const pineapple: List<Shape> = [
  :solid(
    "#2f8a4f",
    "M86 80Q62 74 46 50Q70 50 82 62Q64 42 66 16Q86 28 92 46Q90 20 100 3Q110 20 108 46Q114 28 134 16Q136 42 118 62Q130 50 154 50Q138 74 114 80z",
  ),
  :solid(
    "#56b55f",
    "M90 80Q78 66 76 50Q90 56 94 64Q92 46 100 34Q108 46 106 64Q110 56 124 50Q122 66 110 80z",
  ),
  :solid(
    "#ffbb2e",
    "M100 74C142 74 154 108 154 140C154 176 140 198 118 198H82C60 198 46 176 46 140C46 108 58 74 100 74z",
  ),
  :line(
    "#cf7f1b",
    2.5,
    "M96 76l56 56M70 84l82 82M54 104l83 83M48 134l62 62M54 174l22 22M104 76l-56 56M130 84l-82 82M146 104l-83 83M152 134l-62 62M146 174l-22 22",
  ),
  :solid("#8a4a28", "M88 198v-20a12 12 0 0 1 24 0v20z"),
  :ball("#9fe0ec", 100, 132, 9, 9),
  :line(ink, 1.8, "M91 132h18M100 123v18"),
]

pub const hot_dog: List<Shape> = [
  :tube(cream, 6, "M88 164v30h-16M112 164v30h16M64 100L40 112L54 132M136 100l24-12l4-24"),
  :ball("white", 165, 57, 9, 9),
  :ball("white", 56, 134, 7, 7),
  :solid("#e0a257", "M62 66Q62 42 84 44H116Q138 42 138 66V148Q138 172 116 170H84Q62 172 62 148z"),
  :tube("#cc4a32", 38, "M100 26V156"),
  :tube("#f2c27a", 18, "M72 68Q68 108 72 152M128 68Q132 108 128 152"),
  :line("#ffd92e", 6, "M100 70q-16 8 0 16t0 16t0 16t0 16t0 16"),
  :eye(91, 32, 6),
  :eye(109, 32, 6),
  :solid("white", "M90 47h20q-2 10-10 10t-10-10z"),
]

pub const cone: List<Shape> = [
  :solid("#7cc6d6", "M68 198l6-16h52l6 16z"),
  :solid("#e6ad62", "M62 102H138L106 186H94z"),
  :line(
    "#b87736",
    2.2,
    "M80 104l42 38M104 104l25 22M68 116l47 44M82 152l27 24M120 104l-42 38M96 104l-25 22M132 116l-47 44M118 152l-27 24",
  ),
  :solid(
    "#8fdcb4",
    "M58 92C54 44 146 44 142 92q10 14-6 17q-4 18-14 2q-12 8-22-1q-6 24-15 0q-12 6-19-1q-18-2-8-17z",
  ),
  :solid("#ff9fc0", "M66 56C62 10 138 10 134 56q8 14-8 14q-12 10-24 2q-14 8-26-2q-18 0-10-14z"),
  :line("#ffd9e6", 5, "M78 46q4-12 16-15"),
  :line("#5d3420", 4, "M74 92h1M96 88h1M118 94h1M128 82h1M106 100h1"),
  :line(ink, 2, "M100 12q2-8 10-9"),
  :ball("#e23b2e", 100, 17, 8, 8),
]

pub const peach: List<Shape> = [
  :line("#596273", 2.2, "M72 132l64 34l-78 30M128 132l-64 34l78 30M64 166h72"),
  :tube("#b9c3cf", 5, "M74 116L57 197M126 116l17 81M100 126v71"),
  :solid(
    "#ffab5e",
    "M100 30C140 6 172 44 162 82C154 114 122 126 100 136C78 126 46 114 38 82C28 44 60 6 100 30z",
  ),
  :patch("#f9775a", "M100 30C140 6 172 44 162 82C154 114 122 126 100 136C126 104 126 58 100 30z"),
  :line("#cf4f43", 2.5, "M100 30C126 58 126 104 102 133"),
  :line("#ffdcae", 6, "M50 66q2-20 20-28"),
  :tube("#7a4a2c", 4, "M100 30q0-14 6-22"),
  :solid("#4fa858", "M100 22C90 4 64 2 52 10C62 28 84 32 100 22z"),
]
