// The rear-view mirror, which has the other drivers as they were at the exit that you last left.
import ../rules/friend { Friend }
import ../rules/glimpse { Glimpse, glimpse_of }
import ../rules/rival
import ../rules/road { Road }
import ../rules/trip { Trip }
import ../words
import ./driver_name { DriverName }

pub view Mirror(road: Road, yours: Trip, friends: List<Friend>) {
  live rivals = rival.drive(road)

  <section class="mirror" aria-label="Rear-view mirror">
    <ul>
      <Follower name="Prudence" place={0} seen={glimpse_of(@rivals, yours)}/>
      for place, friend in friends {
        <Follower name={friend.name} place={place + 1} seen={glimpse_of(friend.trip, yours)}/>
      }
    </ul>
  </section>
}

// It's given only a glimpse, so it has nothing to give away.
view Follower(name: Str, place: Int, seen: Glimpse) {
  <li>
    <LittleCar place={place}/>
    <span class="who"><DriverName name={name}/>{words.deed(seen.latest)}</span>
    <span class="tally">"{words.photos_text(seen.film)} left · {words.stars_so_far(seen)}"</span>
  </li>
}

// It's seen from the front. A step of the golden angle keeps each hue far from those before it.
view LittleCar(place: Int) {
  live hue = (285.0 + 137.508 * F64(place)).floor_mod(360.0)

  <svg viewBox="0 0 28 20" aria-hidden="true">
    <path d="M3 15h5v5h-5zM20 15h5v5h-5z" fill="#33222b"/>
    <path class="paint" d="M1 17v-6q0-2 3-3l3-7h14l3 7q3 1 3 3v6z" fill="hsl({@hue} 65% 42%)"/>
    <path d="M6.5 8l2-5h11l2 5z" fill="#e9f6f8"/>
    <path d="M10 12h8v2h-8z" fill="#33222b"/>
    <circle cx="5.5" cy="12.5" r="2" fill="#ffd23a"/>
    <circle cx="22.5" cy="12.5" r="2" fill="#ffd23a"/>
  </svg>
}
