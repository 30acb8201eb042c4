import browser
import ../art/photo { Photo, draw_photo }
import ../words { stars_text }

// A canvas with one photo on it. CSS sets the size that it's shown at.
pub view Snapshot(shown: Photo, pixels: Int) {
  fn develop(canvas: HTMLCanvasElement) {
    draw_photo(canvas.get_context("2d") else return, shown, F64(pixels))
  }

  fn keep_developed(canvas: HTMLCanvasElement) {
    develop(canvas)

    // A browser wipes every canvas when its graphics are reset.
    canvas.on_contextrestored(_ => develop(canvas))
  }

  <canvas
    class="snapshot"
    width={pixels}
    height={pixels}
    role="img"
    aria-label="{shown.kind.title}, {stars_text(shown.stars)}"
    on.mount={keep_developed(element)}
  ></canvas>
}
