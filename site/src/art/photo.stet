// A snapshot of an attraction, in the light of the hour when the car got there.
import browser
import ../rules/cards { Kind }
import ../rules/road { Exit, Road, Stars }
import ./attraction { Appearance }
import ./backdrop
import ./camera { Frame }
import ./drawing { Pen, placed }
import ./route

pub data Photo { key exit: Exit, kind: Kind, stars: Stars }

pub fn photos_of(road: Road, album: [Exit]) -> List<Photo> {
  claim result.size == album.size
  claim every place, exit in album {
    result[place] == Photo { exit, kind: road.sighting(exit).kind, stars: road.stars(exit) }
  }

  album.map(exit => Photo { exit, kind: road.attractions[exit].kind, stars: road.stars(exit) })
}

const frame = Frame { left: -220.0, right: 220.0, top: -330.0, bottom: 110.0 }

// It fills a square, whose top left corner is the origin.
pub fn draw_photo(pen: Pen, photo: Photo, side: F64) {
  placed(pen, 0, 0, side / frame.width(), () => {
    pen.translate(-frame.left, -frame.top)
    pen.begin_path()
    pen.rect(frame.left, frame.top, frame.width(), frame.height())
    pen.clip()
    pen.image_smoothing_quality = :high
    backdrop.draw(pen, frame, route.day_at(route.choosing_point(photo.exit)), 0.0)
    placed(pen, 0, 62, 1.7, () => {
      attraction.draw(pen, Appearance { kind: photo.kind, stars: F64(photo.stars), blur: 0.0 }, 0.0)
    })
  })
}
