// The family station wagon, seen from behind.
import browser
import ./drawing { Pen, box, cream, disc, fill, ink, oval, sign_font, stroke, write }

// It's 140 units wide, and stands on the origin. `lean` is positive in a right turn.
pub fn draw(pen: Pen, bounce: F64, lean: F64, is_braking: Bool, film: Int) {
  oval(pen, "#21142455", 0, 0, 80, 8)
  box(pen, ink, -60, -22, 22, 24, radius: 5)
  box(pen, ink, 38, -22, 22, 24, radius: 5)
  pen.save()
  pen.translate(0, bounce)
  pen.transform(1, 0, -lean, 1, 0, 0)
  draw_luggage(pen)
  draw_cabin(pen)
  draw_tailgate(pen, is_braking, film)
  pen.restore()
}

fn draw_luggage(pen: Pen) {
  box(pen, "#a8622f", -38, -116, 46, 20, radius: 4)
  box(pen, "#f2b632", 10, -110, 28, 14, radius: 4)
  stroke(pen, "#5d3420", 2.5, "M-27-115v18M-3-115v18M24-109v12M-46-96h92")
}

fn draw_cabin(pen: Pen) {
  fill(pen, cream, "M-62-56l10-32q2-7 10-7h84q8 0 10 7l10 32z")
  fill(pen, "#9fd3dc", "M-53-59l8-26q1-3 4-3h82q3 0 4 3l8 26z")

  // The driver has a dog for company.
  disc(pen, "#4a3540", -22, -72, 9)
  fill(pen, "#4a3540", "M-38-59q2-8 16-8t16 8zM-36-76h28l-6-3l-2-7h-12l-2 7z")
  fill(pen, "#8a5a3a", "M13-59l3-12q-6 2-5-4q3-7 12-7t12 7q1 6-5 4l3 12z")
  fill(pen, "#ffffff40", "M2-88h14l-16 29h-14z")
}

fn draw_tailgate(pen: Pen, is_braking: Bool, film: Int) {
  box(pen, "#1f9a98", -68, -58, 136, 42, radius: 9)
  box(pen, "#e9c48a", -47, -52, 94, 26, radius: 3)
  box(pen, "#a8622f", -44, -49, 88, 20, radius: 2)
  for x in [-57.0, 57.0] {
    if is_braking { disc(pen, "#ff5a3c44", x, -41, 14) }
    box(pen, if is_braking { "#ff6a4d" } else { "#b52f2c" }, x - 5.0, -51, 10, 20, radius: 5)
  }

  box(pen, "#e4e6e8", -71, -22, 142, 9, radius: 4.5)
  box(pen, cream, -18, -34, 36, 15, radius: 2)
  write(pen, "{film} LEFT", ink, "bold 9px {sign_font}", 0, -26)
}
