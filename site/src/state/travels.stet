// What the player does: setting out on a road, and making a move. Each is saved at once.
import ../rules/new_road { pick_road }
import ../rules/road { RoadNumber, road_count }
import ../rules/trip { Move }
import ./address
import ./links
import ./own_trips
import ./saving

// It catches up first, so that a deletion that it hasn't heard of can't take the new road too.
pub fn set_out(number: RoadNumber) {
  saving.catch_up_on_own_trips()
  own_trips.begin(number)
  saving.save_own_trips()
  links.save_friends_and_drop_link(number)
  address.go_to(number)
}

pub fn set_out_on_new_road() {
  saving.catch_up_on_own_trips()
  set_out(pick_road(own_trips.book, 1 + Random.below(road_count)) else return)
}

pub fn make_move(number: RoadNumber, move: Move) {
  own_trips.record(number, move)
  saving.save_own_trips()
  links.save_friends_and_drop_link(number)
}
