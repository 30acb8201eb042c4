// The screen for a trip that's under way.
import icons { Icon }
import widgets/shortcuts
import ../art/scene { Scene }
import ../art/site { sites_near }
import ../rules/friend { Friend }
import ../rules/road { Exit, Road, mile_of }
import ../rules/trip { Move, Trip }
import ../sound
import ../words
import ./exit_card { Choices, Clues, Verdict }
import ./help { Help, commands }
import ./instruments { FilmStrip, GasGauge, Notebook, Odometer }
import ./mirror { Mirror }
import ./motion { car_following }
import ./windshield { Windshield }

// The clues can be read from this far before the exit.
const reading_distance = 110.0

pub view Drive(road: Road, trip: Trip, friends: List<Friend>, on.move: Move, on.finish) {
  var shows_help = false
  var listener = shortcuts.Listener()

  // A move that was made in another tab makes no sound in this one.
  var has_chosen = false

  // The notebook follows this, so that it can't tell the truth before the car has parked.
  var trip_on_arrival = trip

  live car = car_following(trip, on.arrive: arrive())

  // No move is taken while the car is moving, so a double click makes only one.
  live is_ready = @car.has_arrived and not trip.is_over()

  fn arrive() {
    @trip_on_arrival = trip
    if @has_chosen and trip.outlook()?.stars is some(stars) { sound.play_rating(stars) }
    @has_chosen = false
    if trip.is_over() { on.finish() }
  }

  fn answer(is_yes: Bool) {
    if not @is_ready { return }
    move = move_for(trip.is_parked, is_yes)
    if move == :take_photo { @car.flash() }
    sound.play_move(move)
    @has_chosen = true
    on.move(move)
  }

  fn press(event: KeyEvent) {
    // No choice can be taken back, so a key that's held down makes only one.
    if event.repeat and event.key is "ArrowLeft" | "ArrowRight" | "Enter" {
      return event.prevent_default()
    }

    shortcut = @listener.press(event, commands) else return
    match shortcut {
      :say_no => answer(false)
      :say_yes => answer(true)
      :show_help => @shows_help = true
    }
  }

  <main class="drive" on.keydown={press(event)}>
    <h1 class="sr-only">"Six Photos Left"</h1>
    if @shows_help { <Help on.close={@shows_help = false}/> }
    <Mirror road={road} yours={trip} friends={friends}/>
    <Stage road={road} trip={trip} car={@car} on.help={@shows_help = true}/>
    <div class="dashboard">
      <section class="exit-card" aria-label="This exit">
        <div class="news" role="status">
          <News road={road} trip={trip} distance={@car.distance_to_go}/>
        </div>
        <Choices is_parked={trip.is_parked} is_ready={@is_ready} on.answer={answer(value)}/>
      </section>
      <FilmStrip road={road} trip={trip}/>
      <section class="glovebox" aria-label="Gas and notebook">
        <GasGauge stops_left={trip.stops_left()}/>
        <Notebook trip={@trip_on_arrival}/>
      </section>
    </div>
  </main>
}

view Stage(road: Road, trip: Trip, car: car_following, on.help) {
  live shown = Scene {
    position: car.position,
    sites: sites_near(car.position, road, trip),
    film: trip.film,
    is_moving: not car.has_arrived and not car.is_flashing,
  }

  live warning = if car.has_arrived and trip.outlook() is some(outlook) {
    words.warning(outlook)
  } else {
    none
  }

  <div class="stage">
    <Windshield shown={@shown} label="A desert highway, seen from behind your car"/>
    <div class="visor">
      <a class="button round" href="/" aria-label="Front page"><Icon name={icons.house}/></a>
      <Odometer trip={trip} position={car.position}/>
      <button
        class="round"
        aria-label={if sound.is_muted { "Turn sound on" } else { "Turn sound off" }}
        on.click={sound.toggle()}
      >
        <Icon name={if sound.is_muted { icons.volume_x } else { icons.volume_2 }}/>
      </button>
      <button class="round" aria-label="Rules" on.click={on.help()}>
        <Icon name={icons.circle_question_mark}/>
      </button>
    </div>
    if @warning is some(warning) { <p class="warning-light" role="status">{warning}</p> }
    if car.is_flashing { <div class="flash"></div> }
  </div>
}

table move_for(is_parked: Bool, is_yes: Bool) -> Move {
  false | false => :drive_past
  false | true  => :pull_in
  true  | false => :leave
  true  | true  => :take_photo
}

// `distance` is how far the car still has to go before the next choice.
view News(road: Road, trip: Trip, distance: F64) {
  if trip.outlook() is some(outlook) {
    mile = mile_of(Exit(trip.exit))
    match outlook.stars {
      some(stars) if distance == 0.0 => <Verdict outlook={outlook} stars={stars} mile={mile}/>
      some(_) => <p class="aside">"You pull off for a closer look…"</p>
      none if distance < reading_distance => <Clues outlook={outlook} mile={mile}/>
      none => <p class="aside">{words.farewell(road, trip)}</p>
    }
  } else {
    <p class="aside">"{words.farewell(road, trip)} {words.why_it_ended(trip)}"</p>
  }
}
