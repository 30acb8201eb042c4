// The screen for a trip that's under way. The trip changes as soon as a move is made, and the car
// then catches up with it. No further move is taken until it has, so a double click makes only one.
import icons { Icon }
import widgets/shortcuts
import ../art/drawing { lerp, smooth_step }
import ../art/route
import ../art/scene { Scene }
import ../art/site { sites_near }
import ../rules/road { Exit, Road, mile_of }
import ../rules/trip { Move, Trip }
import ../words
import ./exit_card { Choices, Clues, Verdict }
import ./help { Help, commands }
import ./instruments { FilmStrip, GasGauge, Notebook, Odometer }
import ./windshield { Windshield, prefers_stillness }

// The clues can be read from this far before the exit.
const reading_distance = 110.0

pub view Drive(road: Road, trip: Trip, on.move: Move, on.finish) {
  var position = if trip.exit == 0 and not trip.is_parked { 0.0 } else { route.destination(trip) }
  var is_flashing = false
  var shows_help = false
  var listener = shortcuts.Listener()

  // The notebook follows this, so that it can't tell the truth before the car has parked.
  var trip_on_arrival = trip

  live destination = route.destination(trip)
  live has_arrived = @position == @destination
  live is_ready = @has_arrived and not trip.is_over()

  task travel {
    restart on @destination
    if @has_arrived { return }
    if @is_flashing { await sleep(700ms) }
    @is_flashing = false
    if prefers_stillness() { await sleep(1s) } else { await glide(@position, @destination) }

    @position = @destination
    @trip_on_arrival = trip
    if trip.is_over() { await on.finish() }
  }

  fn glide(from: F64, to: F64) {
    duration = min(1.3 + (to - from).abs() / 190.0, 7.0)
    var elapsed = 0.0, last_frame = await Window.next_frame()
    while elapsed < duration {
      @position = lerp(from, to, smooth_step(0.0, duration, elapsed))
      now = await Window.next_frame()

      // A hidden tab gets no frames, so a long gap counts as a short one.
      elapsed += min(now - last_frame, 250.0) / 1000.0
      last_frame = now
    }
  }

  fn answer(is_yes: Bool) {
    if not @is_ready { return }
    move = move_for(trip.is_parked, is_yes)
    @is_flashing = move == :take_photo
    on.move(move)
  }

  fn press(event: KeyEvent) {
    // No choice can be taken back, so a key that's held down makes only one.
    if event.repeat and event.key is "ArrowLeft" | "ArrowRight" | "Enter" {
      return event.prevent_default()
    }

    shortcut = @listener.press(event, commands) else return
    match shortcut {
      :say_no => answer(false)
      :say_yes => answer(true)
      :show_help => @shows_help = true
    }
  }

  <main class="drive" on.keydown={press(event)}>
    <h1 class="sr-only">"Six Photos Left"</h1>
    if @shows_help { <Help on.close={@shows_help = false}/> }
    <div class="stage">
      <Windshield
        shown={Scene {
          position: @position,
          sites: sites_near(@position, road, trip),
          film: trip.film,
          is_moving: not @has_arrived,
        }}
        label="A desert highway, seen from behind your car"
      />
      <div class="visor">
        <a class="button round" href="/" aria-label="Front page"><Icon name={icons.house}/></a>
        <Odometer trip={trip} position={@position}/>
        <button class="round" aria-label="Rules" on.click={@shows_help = true}>
          <Icon name={icons.circle_question_mark}/>
        </button>
      </div>
      if @has_arrived
          and trip.outlook() is some(outlook)
          and words.warning(outlook) is some(warning) {
        <p class="warning-light" role="status">{warning}</p>
      }
      if @is_flashing { <div class="flash"></div> }
    </div>
    <div class="dashboard">
      <section class="exit-card" aria-label="This exit">
        <div class="news" role="status">
          <News road={road} trip={trip} distance={@destination - @position}/>
        </div>
        <Choices is_parked={trip.is_parked} is_ready={@is_ready} on.answer={answer(value)}/>
      </section>
      <FilmStrip road={road} trip={trip}/>
      <section class="glovebox" aria-label="Gas and notebook">
        <GasGauge stops_left={trip.stops_left()}/>
        <Notebook trip={@trip_on_arrival}/>
      </section>
    </div>
  </main>
}

table move_for(is_parked: Bool, is_yes: Bool) -> Move {
  false | false => :drive_past
  false | true  => :pull_in
  true  | false => :leave
  true  | true  => :take_photo
}

// `distance` is how far the car still has to go before the next choice.
view News(road: Road, trip: Trip, distance: F64) {
  if trip.outlook() is some(outlook) {
    mile = mile_of(Exit(trip.exit))
    match outlook.stars {
      some(stars) if distance == 0.0 => <Verdict outlook={outlook} stars={stars} mile={mile}/>
      some(_) => <p class="aside">"You pull off for a closer look…"</p>
      none if distance < reading_distance => <Clues outlook={outlook} mile={mile}/>
      none => <p class="aside">{words.farewell(road, trip)}</p>
    }
  } else {
    <p class="aside">"{words.farewell(road, trip)} {words.why_it_ended(trip)}"</p>
  }
}
