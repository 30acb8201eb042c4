// The end of a trip: the player's photos, scored against the other drivers'.
import icons { Icon }
import ../art/photo { photos_of }
import ../art/route
import ../art/scene { Scene }
import ../rules/results { Results }
import ../rules/road { Road, RoadNumber, mile_of }
import ../rules/trip { Trip }
import ../state/own_trips
import ../state/travels
import ../words { stars_text }
import ./driver_name { DriverName }
import ./sharing { Sharing }
import ./snapshot { Snapshot }
import ./whole_road { WholeRoad }
import ./windshield { Windshield }

pub view Album(number: RoadNumber, results: Results) {
  <main class="album">
    <header>
      <Windshield
        shown={Scene { position: route.road_end, sites: [], film: results.yours.film }}
        label="Your car at the end of the road, at sunset"
      />
      <a class="button round" href="/" aria-label="Front page"><Icon name={icons.house}/></a>
      <hgroup>
        <h1 tabindex="-1" autofocus>{words.headline(results)}</h1>
        <p>{words.afterword(results)}</p>
      </hgroup>
    </header>
    if not results.friends.is_empty() {
      <div class="races">
        for friend in results.friends {
          (before, after) = words.against(friend, results.yours)
          <p>{before}<DriverName name={friend.name}/>{after}</p>
        }
      </div>
    }
    <div class="pages">
      <section class="yours">
        <Total about="Road {number}" trip={results.yours}>"Your album"</Total>
        <Prints road={results.road} trip={results.yours}/>
      </section>
      <div class="others">
        <section>
          <Total about="Saw only what you could see" trip={results.rivals}>"Aunt Prudence"</Total>
          <Thumbnails road={results.road} trip={results.rivals}/>
        </section>
        for friend in results.friends {
          <section>
            <Total about="Challenged you" trip={friend.trip}>
              <DriverName name={friend.name}/>
            </Total>
            <Thumbnails road={results.road} trip={friend.trip}/>
          </section>
        }
        <section>
          <Total about="Knew the whole road" trip={results.truckers}>"The Old Trucker"</Total>
          <Thumbnails road={results.road} trip={results.truckers}/>
        </section>
      </div>
      <div class="actions">
        if not own_trips.has_driven_every_road {
          <button class="primary" on.click={travels.set_out_on_new_road()}>
            "Drive a new road"
          </button>
        }
        <Sharing number={number} results={results}/>
      </div>
      <WholeRoad results={results}/>
    </div>
  </main>
}

view Total(about: Str, trip: Trip, children: view()) {
  <div class="total">
    <h2>children()</h2>
    <span class="about">{about}</span>
    <strong>{stars_text(trip.score())}</strong>
  </div>
}

view Prints(road: Road, trip: Trip) {
  <ol class="prints">
    for taken in photos_of(road, trip.album) {
      <li>
        <Snapshot shown={taken} pixels={400}/>
        <span class="caption">{taken.kind.title}</span>
        <small>"Exit {mile_of(taken.exit)} · {taken.stars}★"</small>
      </li>
    }
    for _ in 0..trip.film {
      <li class="blank"><span class="caption">"Never taken"</span></li>
    }
  </ol>
}

view Thumbnails(road: Road, trip: Trip) {
  <ol class="thumbnails">
    for taken in photos_of(road, trip.album) {
      <li><Snapshot shown={taken} pixels={180}/>"{taken.stars}★"</li>
    }
  </ol>
}
