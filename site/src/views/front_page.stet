// The first screen, which explains the game and lists the trips so far.
import ../art/route
import ../art/scene { Scene }
import ../art/site { Site }
import ../rules/record { Record, record_against_rival, records_against }
import ../rules/rival
import ../rules/road { RoadNumber, Sighting, deal }
import ../rules/top_friends { TopFriends, top_friends }
import ../rules/trip { exposures, most_stops }
import ../state/address
import ../state/friends_trips
import ../state/links
import ../state/own_trips
import ../state/travels
import ../words
import ./driver_name { DriverName }
import ./windshield { Windshield }

const trips_at_first = 4
const trips_per_press = 20

// This lobster belongs to no road, so the picture gives nothing away.
const poster = Scene {
  position: route.choosing_point(1) + route.parking_offset,
  sites: [
    Site {
      exit: 1,
      sighting: Sighting { kind: :lobster, owner: :earl, boast: 13, looks: 10 },
      stars: 10,
    },
  ],
  film: exposures,
}

pub view FrontPage() {
  <main class="front">
    <div class="poster">
      <Windshield shown={poster} label="A station wagon parked beside a giant lobster"/>
    </div>
    <div class="pitch">
      <hgroup>
        <h1>"Six Photos Left"</h1>
        <p>"Forty miles of roadside wonders, and no turning back."</p>
      </hgroup>
      <HowToPlay/>
      <Start/>
      <PastTrips/>
      <Records/>
    </div>
  </main>
}

view HowToPlay() {
  <ol class="how">
    <li>
      <strong>"Doubt the billboard. "</strong>
      "Attractions are worth 1 to 10 stars, and each owner pads that by the same amount every time."
    </li>
    <li>
      <strong>"Pick your exits. "</strong>
      "You see clearly only if you stop, and there's gas for {most_stops} stops."
    </li>
    <li>
      <strong>"Spend six exposures. "</strong>
      "Bring home more stars than sensible Aunt Prudence, who drives the same road."
    </li>
  </ol>
}

view Start() {
  // On a phone, taking the focus would scroll the news of a trip or a link off the screen.
  live takes_focus = own_trips.loss == :nothing
    and friends_trips.damaged_count == 0
    and not address.has_unreadable_challenge
    and not links.is_second_trip

  <div class="start">
    if address.road_number is some(number) {
      if address.challenge is some(challenge) {
        <p class="challenger">
          <DriverName name={challenge.name}/> " has challenged you on road {number}."
        </p>
      }
      <button class="primary" autofocus={@takes_focus} on.click={travels.set_out(number)}>
        "Hit the road"
      </button>
      if address.challenge is none { <p>"You've been sent down road {number}."</p> }
    } else if own_trips.has_driven_every_road {
      <p>"You've set out on every road there is."</p>
    } else {
      <button class="primary" autofocus={@takes_focus} on.click={travels.set_out_on_new_road()}>
        "Hit the road"
      </button>
      if address.road_asked_for is not none {
        <p>"That link names no road, so you'll get a new one."</p>
      }
    }
  </div>
}

view PastTrips() {
  // Looking at the list changes no trip.
  claim never uses Storage.set

  var listed = trips_at_first

  live newest_first = own_trips.book.roads.keys().reversed()

  // The focus goes to the first of the older trips, since the button moves down or goes.
  fn list_older() {
    first_older = @newest_first.get(@listed) else return
    @listed += trips_per_press
    Window.focus("trip-{first_older}")
  }

  if not @newest_first.is_empty() {
    <nav aria-label="Your latest trips">
      <h2>"Your latest trips"</h2>
      for number in @newest_first[..min(@newest_first.size, @listed)] {
        <a id="trip-{number}" href="/?road={number}">
          <div class="first-line">
            <strong>"Road {number}"</strong> <span>{summary(number)}</span>
          </div>
          if top_friends(own_trips.book, friends_trips.roster, number) is some(top) {
            <TopFriendsLine top={top}/>
          }
        </a>
      }
      if @listed < @newest_first.size { <button on.click={list_older()}>"Older trips"</button> }
    </nav>
  }
}

fn summary(number: RoadNumber) -> Text {
  driven = own_trips.book.trip_on(number) else return ""
  if not driven.is_over() {
    return "Under way, with {words.photos_text(driven.film)} left"
  }

  "{words.stars_text(driven.score())} to Prudence's {rival.drive(deal(number)).score()}"
}

view TopFriendsLine(top: TopFriends) {
  <small>
    if top.names.size == 1 { "Top friend: " } else { "Top friends: " }
    <DriverName name={top.names[0]}/>
    if top.names.size == 2 {
      " and " <DriverName name={top.names[1]}/>
    } else if top.names.size > 2 {
      " and {(top.names.size - 1).with_commas()} others"
    }
    ", with {words.stars_text(top.stars)}"
  </small>
}

view Records() {
  live rivals = record_against_rival(own_trips.book)
  live others = records_against(own_trips.book, friends_trips.roster.challenges.values())

  // Aunt Prudence drives every road, so without her there's nobody.
  if @rivals is some(record) {
    <section class="record">
      <h2>"Your record"</h2>
      <ul>
        <RecordLine name="Aunt Prudence" record={record}/>
        for (name, theirs) in @others key name { <RecordLine name={name} record={theirs}/> }
      </ul>
    </section>
  }
}

view RecordLine(name: Str, record: Record) {
  <li><DriverName name={name}/> ": {words.record_text(record)}"</li>
}
