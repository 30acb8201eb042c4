import ./friends
import ./rules/friend { friends_on }
import ./rules/results { Results }
import ./rules/road { RoadNumber, deal }
import ./rules/trip { Move, replay }
import ./sound
import ./state/address
import ./state/own_name
import ./travels
import ./views/album { Album }
import ./views/drive { Drive }
import ./views/front_page { FrontPage }
import ./views/notices { Notices }

// Nothing else writes to the browser's storage, so no screen can reach around the logbook.
claim never uses Storage.set except [
  travels.save,
  friends.add_entry,
  friends.remove_if_damaged,
  own_name.remember,
  sound.toggle,
]

view Page() {
  <Notices/>
  if address.road_number is some(number) and travels.book.roads.get(number) is some(moves) {
    <Journey key={(number, travels.times_trip_replaced)} number={number} moves={moves}/>
  } else {
    <FrontPage/>
  }
}

view Journey(number: RoadNumber, moves: List<Move>) {
  live dealt = deal(number)
  live so_far = replay(@dealt, moves)
  live followers = friends_on(@dealt, friends.challenges_on_this_road)

  // After the last move, the car still has to drive to the end of the road.
  var is_home = @so_far.is_over()

  if @is_home and @so_far.is_over() {
    <Album
      number={number}
      results={Results(@dealt, moves, challenges: friends.challenges_on_this_road)}
    />
  } else {
    <Drive
      road={@dealt}
      trip={@so_far}
      friends={@followers}
      on.move={travels.record(number, value)}
      on.finish={@is_home = true}
    />
  }
}
