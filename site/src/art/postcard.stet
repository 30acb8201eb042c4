// The album as one picture, to keep or to send to a friend.
import browser
import ../rules/results { Results }
import ../rules/road { RoadNumber }
import ../rules/trip { exposures }
import ../words { stars_text }
import ./backdrop
import ./camera { Frame }
import ./drawing { Pen, box, cream, ink, placed, scatter, sign_font, slab_font, write }
import ./photo { Photo, draw_photo, photos_of }

pub const width = 1200
pub const height = 1120

const print_side = 300.0

pub fn draw(pen: Pen, number: RoadNumber, results: Results) {
  claim write(text: score_line(results)) called

  placed(pen, 600, 930, 2.0, () => {
    backdrop.draw(pen, Frame { left: -300.0, right: 300.0, top: -465.0, bottom: 95.0 }, 1.0, 0.0)
  })

  write(pen, "Greetings from Road {number}", cream, "bold 68px {slab_font}", 600, 84, room: 1100)

  photos = photos_of(results.road, results.yours.album)
  for slot in 0..exposures {
    placed(pen, 230.0 + 370.0 * F64(slot % 3), 335.0 + 410.0 * F64(slot / 3), 1.0, () => {
      pen.rotate((scatter(slot, 31) - 0.5) * 0.09)
      draw_print(pen, photos.get(slot))
    })
  }

  box(pen, ink, 0, 985, 1200, 135)
  write(pen, score_line(results), "#ffd23a", "bold 36px {slab_font}", 600, 1034, room: 1120)
  write(pen, "SIX PHOTOS LEFT", cream, "bold 22px {sign_font}", 600, 1084)
}

fn score_line(results: Results) -> Text {
  others = "Aunt Prudence {results.rivals.score()}  ·  Best possible {results.truckers.score()}"
  "My album {stars_text(results.yours.score())}  ·  {others}"
}

// It's centered on the origin.
fn draw_print(pen: Pen, taken: Photo?) {
  claim write(text: caption(taken)) called

  corner = -print_side / 2.0
  box(pen, "#21142455", corner - 10.0, corner - 32.0, print_side + 30.0, print_side + 80.0)
  box(pen, "white", corner - 15.0, corner - 40.0, print_side + 30.0, print_side + 80.0)
  box(pen, ink, corner, corner - 25.0, print_side, print_side)
  if taken is some(shown) {
    placed(pen, corner, corner - 25.0, 1.0, () => draw_photo(pen, shown, print_side))
  }

  write(pen, caption(taken), ink, "italic 25px {slab_font}", 0, 158, room: print_side)
}

fn caption(taken: Photo?) -> Text {
  taken.map(it => "{it.kind.title}, {it.stars}★") else "Never taken"
}

expect caption(Photo { exit: 3, kind: :dinosaur, stars: 9 }) == "Concrete Dinosaur, 9★"
expect caption(none) == "Never taken"

test "the postcard gives all three scores" {
  expect score_line(Results(road.deal(66), [:pull_in, :take_photo]))
    == "My album 2 stars  ·  Aunt Prudence 45  ·  Best possible 53"
}
