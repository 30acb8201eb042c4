// A trip changes as soon as a move is made, and the car then catches up with it.
import ../art/drawing { lerp, smooth_step }
import ../art/route
import ../rules/trip { Trip }

pub fn prefers_stillness() -> Bool { Window.matches_media("(prefers-reduced-motion: reduce)") }

pub helper car_following(trip: Trip, on.arrive) {
  // A trip that's picked up again starts where it was left.
  pub var position = if trip.exit == 0 and not trip.is_parked {
    0.0
  } else {
    route.destination(trip)
  }

  pub var is_flashing = false

  live destination = route.destination(trip)
  pub live distance_to_go = @destination - @position
  pub live has_arrived = @position == @destination

  // The car stays where it is until the flash has faded.
  pub fn flash() { @is_flashing = true }

  task travel {
    restart on @destination
    if @has_arrived { return }
    if @is_flashing { await sleep(700ms) }
    @is_flashing = false
    if prefers_stillness() { await sleep(1s) } else { await glide(@position, @destination) }

    @position = @destination
    await on.arrive()
  }

  fn glide(from: F64, to: F64) {
    duration = min(1.3 + (to - from).abs() / 190.0, 7.0)
    var elapsed = 0.0, last_frame = await Window.next_frame()
    while elapsed < duration {
      @position = lerp(from, to, smooth_step(0.0, duration, elapsed))
      now = await Window.next_frame()

      // A hidden tab gets no frames, so a long gap counts as a short one.
      elapsed += min(now - last_frame, 250.0) / 1000.0
      last_frame = now
    }
  }
}
