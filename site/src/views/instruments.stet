// The parts of the dashboard that keep count: the film, the gas, the notebook and the miles.
import icons { Icon }
import ../art/photo { photos_of }
import ../art/route
import ../rules/cards { Owner }
import ../rules/road { Road, all_exits, road_miles }
import ../rules/trip { Trip, most_stops }
import ../words { habit_text, photos_text, stars_text }
import ./snapshot { Snapshot }

pub view FilmStrip(road: Road, trip: Trip) {
  <section class="film" aria-label="Film">
    <header>
      <h3>"{photos_text(trip.film)} left"</h3>
      <span class="score">{stars_text(trip.score())}</span>
    </header>
    <ol>
      for taken in photos_of(road, trip.album) {
        <li class="exposed"><Snapshot shown={taken} pixels={180}/><span>"{taken.stars}★"</span></li>
      }
      for _ in 0..trip.film { <li aria-hidden="true"><Icon name={icons.camera}/></li> }
    </ol>
  </section>
}

pub view GasGauge(stops_left: Int) {
  <header class="gas">
    <h3>"Gas for {stops_left.with_noun("stop", "stops")}"</h3>
    <span class="gauge" aria-hidden="true">
      for mark in 0..most_stops { <span class.full={mark < stops_left}></span> }
    </span>
  </header>
}

pub view Notebook(trip: Trip) {
  <ul class="notebook" aria-label="What you know of the owners">
    for owner in Owner.all {
      <li style.border-color={owner.color}>
        <span>{owner.title}</span>
        if trip.habit_learned(owner) is some(habit) {
          <strong>{habit_text(habit)}</strong>
        } else {
          <small>"not met"</small>
        }
      </li>
    }
  </ul>
}

pub view Odometer(trip: Trip, position: F64) {
  <div class="odometer">
    <span class="mile">"Mile {route.odometer_at(position)} of {road_miles}"</span>
    <span class="track" aria-hidden="true">
      for exit in all_exits {
        <span
          class="marker"
          class.passed={exit < trip.exit}
          class.stopped={trip.stops.has(exit)}
          class.photographed={trip.album.has(exit)}
          style.left="{percent_of_road(route.mile_at(route.choosing_point(exit)))}%"
        ></span>
      }
      <span class="you" style.left="{percent_of_road(route.mile_at(position))}%"></span>
    </span>
  </div>
}

fn percent_of_road(mile: F64) -> F64 { 100.0 * mile / F64(road_miles) }
