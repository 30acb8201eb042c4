import browser
import ./art/drawing { sharp_pen }
import ./art/scene { Scene }

fn animate(canvas: HTMLCanvasElement) {
  loop {
    now = await Window.next_frame()
    pen = sharp_pen(canvas) else return
    shown = Scene { position: 0.0, is_moving: false, seconds: now / 1000.0 }
    scene.draw(pen, F64(canvas.client_width), F64(canvas.client_height), shown)
  }
}

view Page() {
  <main class="stage">
    <canvas role="img" aria-label="A desert highway" on.mount={await animate(element)}></canvas>
  </main>
}
