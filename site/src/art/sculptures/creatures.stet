import ../drawing { cream, ink }
import ./shape { Shape }

pub const lobster: List<Shape> = [
  :line(ink, 2.2, "M95 56Q92 14 70 4M105 56Q108 14 130 4"),
  :tube("#d93a26", 4, "M82 108l-24 4l-10 14M82 118l-20 10l-6 14M84 128l-14 14l-2 12"),
  :tube("#d93a26", 4, "M118 108l24 4l10 14M118 118l20 10l6 14M116 128l14 14l2 12"),
  :tube("#e8452c", 10, "M82 96L50 96L38 72M118 96L150 96L162 72"),
  :solid(
    "#f0512f",
    "M38 80C6 74 2 30 28 10C26 28 30 40 38 48C46 42 48 32 47 20C70 38 66 76 38 80z",
  ),
  :solid(
    "#f0512f",
    "M162 80C194 74 198 30 172 10C174 28 170 40 162 48C154 42 152 32 153 20C130 38 134 76 162 80z",
  ),
  :solid("#d93a26", "M100 172C80 174 66 186 64 198H136C134 186 120 174 100 172z"),
  :line(ink, 2, "M92 180l-10 17M100 180v17M108 180l10 17"),
  :ball("#e8452c", 100, 168, 16, 11),
  :ball("#e8452c", 100, 153, 20, 12),
  :ball("#e8452c", 100, 137, 23, 13),
  :solid("#f0512f", "M100 48C126 58 132 104 122 126Q100 138 78 126C68 104 74 58 100 48z"),
  :patch("#ff9a6b", "M100 98C114 98 116 116 112 124Q100 130 88 124C84 116 86 98 100 98z"),
  :line("#ff9a6b", 4, "M18 44q0 16 12 24M182 44q0 16-12 24"),
  :eye(90, 62, 7),
  :eye(110, 62, 7),
  :line(ink, 2.5, "M89 82q11 10 22 0"),
]

pub const dinosaur: List<Shape> = [
  :solid("#3f8f5a", "M76 150h20v48h-23zM132 150h18l3 48h-22z"),
  :solid("#f2b632", "M72 106l10-16l9 12l12-16l9 16l15-12l4 18l16-7l0 19l15-2l-6 18z"),
  :solid(
    "#5cb56e",
    "M10 30C8 14 26 6 42 8C66 10 66 40 66 66C66 88 68 98 80 102C120 92 146 112 162 142C172 160 186 160 197 146C198 176 168 186 142 170L138 198H114L112 174Q96 178 82 172L80 198H56L56 160C36 136 38 96 40 46C26 48 12 44 10 30z",
  ),
  :patch("#c5e39a", "M41 60C39 110 40 140 58 160Q84 180 112 173C72 164 48 140 41 60z"),
  :dot("#3f8f5a", 100, 122, 8),
  :dot("#3f8f5a", 124, 134, 6),
  :dot("#3f8f5a", 104, 144, 4.5),
  :dot("#3f8f5a", 78, 126, 4.5),
  :eye(37, 22, 5),
  :line(ink, 2.2, "M13 35q14 5 25-1M17 24h1M62 197v-4M70 197v-4M121 197v-4M129 197v-4"),
]

pub const jackalope: List<Shape> = [
  :tube(
    cream,
    4,
    "M62 62Q44 40 48 8M49 38L30 26M48 24l12-12M72 60Q74 30 88 6M77 34L68 16M82 20l14 0",
  ),
  :ball(cream, 166, 176, 15, 15),
  :solid("#b98652", "M84 68C92 36 116 20 132 22C130 44 112 66 90 76z"),
  :solid(
    "#cf9c62",
    "M56 108C100 84 160 116 160 168Q160 196 136 198H58Q50 190 62 186C58 160 44 136 56 108z",
  ),
  :patch(cream, "M56 112Q80 116 80 140Q78 160 62 172C54 150 48 130 56 112z"),
  :solid("#cf9c62", "M88 74C108 50 136 46 150 54C140 72 116 84 92 86z"),
  :patch("#f0a7a0", "M98 76C112 62 128 57 139 57C130 68 114 76 98 76z"),
  :solid("#cf9c62", "M28 94C34 72 54 56 74 58C96 60 102 84 94 102C82 122 32 118 28 94z"),
  :line(
    ink,
    2.2,
    "M130 144C104 140 96 168 108 185H94q-8 4-5 12M80 166v30M33 104q10 6 20-1M44 98l-28 8M44 96l-30-3",
  ),
  :dot("#e0707a", 30, 92, 5),
  :eye(60, 82, 7),
]

pub const duck: List<Shape> = [
  :solid("#4fb3d9", "M6 198q4-18 22-14h144q18-4 22 14z"),
  :solid(
    "#ffd23a",
    "M50 102C10 124 16 188 72 190H130C182 188 198 136 186 92C172 110 146 118 110 104z",
  ),
  :solid("#ff8a2a", "M44 62C30 70 16 66 8 64C6 78 18 84 26 84C26 94 44 94 54 88z"),
  :solid("#ffd23a", "M80 22q2-12 12-12q-3 6-1 13C134 32 134 104 84 110C30 112 24 26 80 22z"),
  :solid("#ffbb24", "M84 134C106 120 134 134 156 126C156 164 96 184 84 134z"),
  :line("#fff0a8", 6, "M94 34q14 6 18 22M36 140q-2 18 10 30"),
  :line(ink, 2, "M25 83q12 0 19-4"),
  :dot("#ffa05a", 76, 82, 9),
  :eye(64, 56, 9),
]

pub const whale: List<Shape> = [
  :tube("#bdeaf5", 6, "M68 84V44C66 20 42 20 36 38M68 44C70 16 96 18 100 36M68 44V16"),
  :dot("#bdeaf5", 30, 52, 5),
  :dot("#bdeaf5", 106, 50, 5),
  :solid(
    "#3f8fd6",
    "M6 150C4 100 36 82 72 84C116 86 126 140 152 138C162 136 164 122 162 110C146 108 134 94 136 76C150 78 162 84 168 94C174 82 184 76 196 76C198 94 192 106 180 111C186 160 156 198 110 198H50C20 198 8 178 6 150z",
  ),
  :patch(
    "#dff3f7",
    "M7 156C30 170 70 168 90 154C104 176 122 186 138 191Q126 198 110 198H50C22 198 10 180 7 156z",
  ),
  :line("#9cc9dd", 2, "M26 170q6 18 20 26M46 172q4 14 14 24M66 170q4 14 14 26"),
  :line(ink, 2.5, "M7 156C30 170 70 168 90 152M85 148l9 7"),
  :solid("#2c6fb5", "M106 160q22 0 30 24q-26 2-30-24z"),
  :line("#8cc4f0", 6, "M22 124q6-20 26-26"),
  :eye(74, 132, 8),
]

pub const flamingo: List<Shape> = [
  :tube("#e2607f", 3.5, "M112 130V197h-14M124 130l24 26l-44 8"),
  :tube("#ff7fa6", 14, "M80 108C44 96 92 62 88 32C86 10 58 8 54 28"),
  :solid("#ff7fa6", "M72 108C80 74 140 66 182 112L166 112L174 124C140 146 84 146 72 108z"),
  :line("#ff7fa6", 14, "M84 110L72 103"),
  :solid("#f2568a", "M100 100C120 86 148 94 164 110C144 128 108 128 100 100z"),
  :line("#ffc2d4", 2.5, "M116 102q16 0 30 8M116 111q10 4 22 4"),
  :solid(cream, "M50 20C34 26 28 44 34 60C42 48 50 42 60 38z"),
  :patch(ink, "M32 42Q31 52 34 60L44 48z"),
  :ball("#ff7fa6", 60, 25, 13, 13),
  :eye(58, 23, 4),
]

pub const gnome: List<Shape> = [
  :solid("#6b4028", "M96 178v20H54q0-18 22-20zM104 178v20h42q0-18-22-20z"),
  :tube("#3572c4", 16, "M70 116L48 144M130 116l24-8l6-20"),
  :ball("#ffc9a0", 45, 150, 9, 9),
  :ball("#ffc9a0", 161, 80, 9, 10),
  :solid("#3572c4", "M70 104H130C142 130 146 160 140 182H60C54 160 58 130 70 104z"),
  :solid("#6b4028", "M58 160h84v11h-84z"),
  :solid("#f2b632", "M92 158h16v15h-16z"),
  :ball("#ffc9a0", 100, 88, 30, 24),
  :solid(
    "white",
    "M69 86Q84 104 100 98Q116 104 131 86C140 120 118 140 100 154C82 140 60 120 69 86z",
  ),
  :solid("#e23b2e", "M66 78C74 46 90 14 116 3C114 28 126 52 134 78Q100 64 66 78z"),
  :ball("#ff9f86", 100, 95, 8, 7),
  :dot(ink, 87, 85, 3),
  :dot(ink, 113, 85, 3),
  :line(ink, 2.2, "M91 111q9 8 18 0"),
]
