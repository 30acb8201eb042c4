import ./rules/friend { friends_on }
import ./rules/results { Results }
import ./rules/road { RoadNumber, deal }
import ./rules/trip { Move, replay }
import ./sound
import ./state/address
import ./state/friends_trips
import ./state/own_name
import ./state/own_trips
import ./state/saving
import ./state/travels
import ./views/album { Album }
import ./views/drive { Drive }
import ./views/front_page { FrontPage }
import ./views/notices { Notices }

// Nothing else writes to the browser's storage, so no screen can reach around the logbook.
claim never uses Storage.set except [
  saving.save_own_trips,
  friends_trips.add_entry,
  friends_trips.remove_if_damaged,
  own_name.remember,
  sound.toggle,
]

// Nor can a screen change this tab's trips without saving them.
claim never uses own_trips.begin except [travels.set_out]
claim never uses own_trips.record except [travels.make_move]

view Page() {
  <Notices/>
  if address.road_number is some(number) and own_trips.book.roads.get(number) is some(moves) {
    <Journey key={(number, saving.times_trip_replaced)} number={number} moves={moves}/>
  } else {
    <FrontPage/>
  }
}

view Journey(number: RoadNumber, moves: List<Move>) {
  live dealt = deal(number)
  live so_far = replay(@dealt, moves)
  live challenges = friends_trips.roster.on_road(number)
  live friends = friends_on(@dealt, @challenges)

  // After the last move, the car still has to drive to the end of the road.
  var is_home = @so_far.is_over()

  if @is_home and @so_far.is_over() {
    <Album number={number} results={Results(@dealt, moves, challenges: @challenges)}/>
  } else {
    <Drive
      road={@dealt}
      trip={@so_far}
      friends={@friends}
      on.move={travels.make_move(number, value)}
      on.finish={@is_home = true}
    />
  }
}
