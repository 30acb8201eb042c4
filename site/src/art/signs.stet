// The signs by the highway. They're drawn in twentieths of a yard, and stand on the origin.
import browser
import math { pi }
import ./drawing { Pen, box, cream, ink, oval, placed, sign_font, slab_font, stroke, write }
import ./sculpture { draw_sculpture }
import ./site { Lettering, Site }

pub fn draw_billboard(pen: Pen, near: Site) {
  claim write(text: near.lettering().presenter) called
  claim write(text: near.lettering().title) called
  claim write(text: near.lettering().boast) called

  (color, text) = (near.sighting.owner.color, near.lettering())
  oval(pen, "#4a203022", -10, 0, 160, 7)
  stroke(pen, "#6b4636", 9, "M-110 0V-50M0 0V-50M110 0V-50")
  stroke(pen, "#6b4636", 3, "M-110-4L0-40L110-4")
  box(pen, ink, -152, -232, 304, 194, radius: 9)
  box(pen, color, -149, -229, 298, 188, radius: 7)
  box(pen, cream, -142, -200, 284, 128, radius: 3)
  write(pen, text.presenter, cream, "bold 16px {sign_font}", 0, -213)
  write(pen, text.title, ink, "bold 27px {slab_font}", 0, -181, room: 270)
  write(pen, text.pitch, cream, "italic bold 17px {slab_font}", 0, -56, room: 280)

  // On its billboard, every attraction is in perfect condition.
  placed(pen, -118, -164, 0.44, () => draw_sculpture(pen, near.sighting.kind))
  placed(pen, 56, -118, 1.0, () => draw_boast(pen, text, color))
}

fn draw_boast(pen: Pen, text: Lettering, color: Str) {
  pen.begin_path()
  for point in 0..32 {
    reach = if point % 2 == 0 { 1.0 } else { 0.8 }
    angle = F64(point) * pi / 16.0
    pen.line_to(78.0 * reach * angle.cos(), 46.0 * reach * angle.sin())
  }

  pen.fill_style = "#ffd23a"
  pen.fill()
  write(pen, text.boast, color, "bold 46px {sign_font}", 0, -6)
  write(pen, text.unit, ink, "bold 15px {sign_font}", 0, 23)
}

pub fn draw_exit_sign(pen: Pen, near: Site) {
  claim write(text: near.lettering().exit) called

  stroke(pen, "#8b8f99", 4, "M-20 0V-50M20 0V-50")
  box(pen, "white", -38, -104, 76, 60, radius: 7)
  box(pen, "#17744a", -36, -102, 72, 56, radius: 5)
  write(pen, "EXIT", "white", "bold 16px {sign_font}", 0, -89)
  write(pen, near.lettering().exit, "white", "bold 26px {sign_font}", -12, -64)
  stroke(pen, "white", 3.5, "M12-57l15-15M16-72h11v11")
}
