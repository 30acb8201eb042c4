// What becomes of the challenge in the address. It's taken up as the link opens if its road has
// been begun, and otherwise when the player sets out. Either way it waits for the recovery after a
// kill, since what a link does depends on the player's name, trip and friends.
import ../rules/challenge { Challenge, challenge_from }
import ../rules/road { RoadNumber }
import ./address
import ./friends_trips
import ./own_name
import ./own_trips
import ./recovery
import ./saving

// Whether the link is from a friend whose first trip on this road was a different one.
pub live is_second_trip = address.challenge is some(later)
  and later != own_challenge(later.road)
  and friends_trips.roster.has_other_trip_for(later)

task take_up_on_begun_road {
  restart on address.challenge
  run while address.challenge is some(sent) and own_trips.book.roads.has(sent.road)

  take_up_once_recovered(address.challenge else return)
}

// Being an action, this goes on if the player leaves the link's address meanwhile.
action take_up_once_recovered(sent: Challenge) {
  queue if running

  await until recovery.is_over
  saving.catch_up_on_own_trips()
  own_name.read_again()
  if own_trips.book.roads.has(sent.road) { take_up(sent) }
}

// The player has set out on this road, or made a move on it. That takes up its link, saves any
// friends who are still unsaved, and ends the notices about either.
pub fn save_friends_and_drop_link(number: RoadNumber) {
  if address.challenge is some(sent) and sent.road == number {
    // The link stays in the address, for the task above.
    if not recovery.is_over { return }
    take_up(sent)
  }

  saving.save_friends()
  friends_trips.clear_news_of_damage()
  if address.road_number == number { drop_link_if_saved(number) }
}

fn take_up(sent: Challenge) {
  // No link changes a move of the player's, in this tab or in storage.
  claim own_trips.record never called and own_trips.begin never called
  claim never uses Storage.set except [friends_trips.add_entry, friends_trips.remove_if_damaged]

  saving.catch_up_on_friends()
  if friends_trips.join(sent, own_challenge(sent.road)) { saving.save_friends() }
  if address.challenge == sent and not @is_second_trip { drop_link_if_saved(sent.road) }
}

fn own_challenge(number: RoadNumber) -> Challenge? {
  challenge_from(number, try own_name.name, try own_trips.book.trip_on(number))
}

// A link stays in the address until its trip is saved, so that a reload brings the friend back.
fn drop_link_if_saved(number: RoadNumber) {
  if not friends_trips.has_unsaved_trips { address.drop_challenge(number) }
}
