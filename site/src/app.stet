import ./rules/road { RoadNumber, deal }
import ./rules/trip { Trip }
import ./travels
import ./views/drive { Drive }
import ./views/front_page { FrontPage }

view Page() {
  if travels.road_number is some(number) and travels.book.trip_on(number) is some(driven) {
    <Journey key={number} number={number} trip={driven}/>
  } else {
    <FrontPage/>
  }
}

view Journey(number: RoadNumber, trip: Trip) {
  live dealt = deal(number)

  <Drive road={@dealt} trip={trip} on.move={travels.record(number, value)}/>
}
