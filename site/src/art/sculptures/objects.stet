import ../drawing { cream, ink }
import ./shape { Shape }

pub const teapot: List<Shape> = [
  :solid("#b9a58c", "M52 198l8-22l96 22z"),
  :tube(cream, 10, "M158 96C204 94 200 160 146 160"),
  :solid(cream, "M54 148C16 132 34 84 10 58L32 52C50 70 42 96 62 100z"),
  :solid(cream, "M88 58L146 74C182 120 168 168 132 190L64 172C38 138 44 84 88 58z"),
  :patch("#3572c4", "M54 96Q104 126 165 124L164 142Q102 144 48 114z"),
  :line(cream, 6, "M64 112h0M84 121h0M105 128h0M127 132h0M149 134h0"),
  :line("#3572c4", 4, "M62 160Q96 178 140 178"),
  :solid("#3572c4", "M84 58C102 30 146 42 150 76z"),
  :ball("#f2b632", 123, 35, 8, 8),
  :line("white", 4, "M20 42q-10-10 0-18t0-18M34 38q-6-8 2-14"),
]

pub const twine: List<Shape> = [
  :tube("#d9b06a", 3, "M140 184q30 18 40 2t14 10"),
  :ball("#d9b06a", 98, 112, 84, 84),
  :line(
    "#a47a3c",
    2.5,
    "M22 78Q70 58 134 37M16 96Q80 76 148 46M15 114Q86 94 160 57M34 60Q66 44 114 30",
  ),
  :solid("#e8c583", "M84 29Q148 90 142 184Q160 172 170 154Q172 80 124 32Q104 26 84 29z"),
  :line("#a47a3c", 2.5, "M97 29Q156 90 152 176M110 30Q164 84 161 166"),
  :solid("#c99c55", "M15 122Q76 152 176 142Q168 162 152 176Q80 184 30 161Q18 144 15 122z"),
  :line("#8f6630", 2.5, "M18 135Q78 162 170 154M23 148Q80 172 162 165M56 183q34 8 72 5"),
  :line("#a47a3c", 2.5, "M40 128Q84 110 122 90M66 136Q100 122 130 108M96 140q22-6 39-14"),
]

pub const saucer: List<Shape> = [
  :line("#ffffffaa", 9, "M34 56q-14-12-2-24t-2-24"),
  :solid("#b5ecf0", "M74 92C84 36 170 66 150 124z"),
  :line("#3f8f5a", 2.2, "M112 80l-2-12M128 86l10-8"),
  :ball("#7fd66b", 117, 95, 16, 15),
  :dot(ink, 111, 91, 4),
  :dot(ink, 124, 97, 4),
  :solid("#7d87a8", "M44 122Q66 172 138 164z"),
  :solid("#c3cbe0", "M6 84C40 66 170 118 194 178C140 184 30 136 6 84z"),
  :line("#8f99bb", 3, "M16 92C54 130 130 166 184 173"),
  :line("#ff5a7a", 9, "M42 94h0M96 122h0M152 152h0"),
  :line("#ffe14d", 9, "M68 108h0M124 137h0"),
  :solid("#c98a55", "M92 198l20-20l16 2l14-14l18 6l14-10l14 12l9 24z"),
]

pub const boot: List<Shape> = [
  :solid("#f2b632", "M172 152l5 8l10-2l-4 9l7 7l-10 2l-2 9l-7-7l-9 3l2-10l-6-7l10-2z"),
  :solid("#5d3420", "M10 184L152 172L148 198H118L116 186Q90 198 60 198H22z"),
  :solid(
    "#b8642f",
    "M82 104H150C150 130 160 150 152 176H116Q90 190 56 190Q20 190 8 176C36 170 78 154 82 124z",
  ),
  :solid(
    "#21a3a0",
    "M72 10Q92 0 114 24Q136 0 158 10C150 50 148 84 150 118Q130 112 116 126Q100 112 82 122C84 84 80 48 72 10z",
  ),
  :line(
    cream,
    2.5,
    "M80 20Q94 14 114 36Q136 14 150 20M92 106Q86 80 96 84M138 106Q144 80 134 84M40 174q6 6 4 12",
  ),
  :solid(cream, "M115 48l5 13l14 1l-11 9l4 14l-12-8l-12 8l4-14l-11-9l14-1z"),
  :tube("#5d3420", 5, "M80 142q30 22 88 24"),
  :dot("#f2b632", 112, 157, 5),
]

pub const rocket: List<Shape> = [
  :line(
    "#b5482f",
    2.5,
    "M150 198V56h18V198M150 56l18 24l-18 24l18 24l-18 24l18 24l-18 22M150 70h-34M150 122h-26",
  ),
  :solid("#596273", "M78 162h32l6 18h-44z"),
  :solid(
    "#e23b2e",
    "M68 118C46 134 38 164 42 198C52 176 62 168 76 164zM120 118C142 134 150 164 146 198C136 176 126 168 112 164z",
  ),
  :solid("#f4f1ea", "M94 4C132 40 134 112 114 166H74C54 112 56 40 94 4z"),
  :solid("#e23b2e", "M94 4Q112 22 119 46Q94 54 69 46Q76 22 94 4z"),
  :ball("#b9c3cf", 94, 80, 16, 16),
  :ball("#5cc2e0", 94, 80, 9, 9),
  :patch(ink, "M64 114h15v11h-13zM94 114h15v11h-15zM79 125h15v11h-15zM109 125h13l-1 11h-12z"),
  :tube("#e23b2e", 4, "M94 146v50"),
]

pub const robot: List<Shape> = [
  :tube("#8795a8", 14, "M84 146v40M116 146v40M66 90L42 108V130M134 90l26-6l6-26"),
  :solid("#e23b2e", "M64 198v-8q0-6 8-6h22v14zM136 198v-8q0-6-8-6h-22v14z"),
  :tube("#e23b2e", 5, "M33 150a10 11 0 1 1 18 0M158 36a10 11 0 1 0 18 2"),
  :tube("#8795a8", 3, "M100 26V12M68 46h64"),
  :ball("#e23b2e", 100, 9, 5, 5),
  :solid("#a9c4d6", "M64 76h72l-4 74h-64zM76 26h48v44h-48z"),
  :solid(cream, "M78 88h44v26h-44zM86 56h28v8h-28z"),
  :line("#e23b2e", 2.2, "M81 102h9l4-9l7 17l5-12l3 4h10"),
  :line(ink, 1.6, "M93 56v8M100 56v8M107 56v8M78 162h12M78 172h12M110 162h12M110 172h12"),
  :ball("#ffd23a", 84, 131, 5, 5),
  :ball("#56b55f", 100, 131, 5, 5),
  :ball("#e23b2e", 116, 131, 5, 5),
  :eye(89, 41, 6),
  :eye(111, 41, 6),
]

pub const chair: List<Shape> = [
  :tube("#b5482f", 8, "M74 22V186M140 22V186M74 160h66"),
  :tube("#e0a257", 6, "M90 34v78M107 34v78M124 34v78"),
  :solid("#d9573a", "M74 24Q107 2 140 24V42Q107 30 74 42z"),
  :ball("#f2b632", 74, 14, 7, 7),
  :ball("#f2b632", 140, 14, 7, 7),
  :tube("#d9573a", 7, "M50 172h78M50 172l24-12M128 172l12-12"),
  :tube("#d9573a", 10, "M52 130L48 193M126 130l3 63"),
  :solid("#f2c27a", "M70 108h76l-10 18h-94z"),
  :solid("#d9573a", "M42 126h94l10-18v10l-10 18h-94z"),
  :line(
    cream,
    2,
    "M150 198l-12-66M162 198l-14-72M149 188h11M146 176h11M144 164h11M142 152h10M140 140h10",
  ),
]

pub const carhenge: List<Shape> = [
  :line(ink, 17, "M30 112h0M30 172h0M170 112h0M170 172h0"),
  :line(cream, 6, "M28 112h0M28 172h0M172 112h0M172 172h0"),
  :solid("#21a3a0", "M32 198V88q0-6 6-6h16q6 0 6 6v20l18 12v42l-18 12v24z"),
  :solid("#f2b632", "M168 198V88q0-6-6-6h-16q-6 0-6 6v20l-18 12v42l18 12v24z"),
  :patch(
    "#d5f1f5",
    "M60 115l13 8v16h-13zM60 143h13v16l-13 8zM140 115l-13 8v16h13zM140 143h-13v16l13 8z",
  ),
  :solid("#e8452c", "M14 72V52q0-6 8-7l36-3l18-22h54l18 22l32 2l8-8v36z"),
  :patch("#d5f1f5", "M66 43l13-17h21v17zM105 26h22l13 17h-35z"),
  :line(cream, 3, "M20 56H182"),
  :ball(ink, 48, 71, 11, 11),
  :ball(ink, 152, 71, 11, 11),
  :dot(cream, 48, 71, 6),
  :dot(cream, 152, 71, 6),
]
