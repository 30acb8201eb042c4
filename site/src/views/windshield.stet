// The canvas that shows the road.
import browser
import ../art/drawing { sharp_pen }
import ../art/scene { Scene }
import ./motion { prefers_stillness }

pub view Windshield(shown: Scene, label: Str) {
  live latest = shown
  var painted: (Scene, F64, F64, F64)? = none

  // A frame that would be the same as the last isn't painted again, unless the browser wiped it.
  fn animate(canvas: HTMLCanvasElement) {
    canvas.on_contextrestored(_ => @painted = none)
    loop {
      now = await Window.next_frame()
      seconds = if prefers_stillness() { 0.0 } else { now / 1000.0 }
      (width, height) = (F64(canvas.client_width), F64(canvas.client_height))
      if width == 0.0 or height == 0.0 or @painted == (@latest, width, height, seconds) { continue }
      scene.draw(sharp_pen(canvas) else return, width, height, @latest, seconds)
      @painted = (@latest, width, height, seconds)
    }
  }

  <canvas
    class="windshield"
    role="img"
    aria-label={label}
    on.mount={await animate(element)}
  ></canvas>
}
