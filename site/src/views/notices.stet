// What the player has to be told about their saved trips, or a link. It goes above whichever screen
// is shown, and takes room of its own, so that it covers nothing.
import ../state/address
import ../state/friends_trips
import ../state/links
import ../state/own_trips
import ../words
import ./driver_name { DriverName }

pub view Notices() {
  if words.loss_text(own_trips.loss) is some(text) { <p role="alert">{text}</p> }
  if words.damage_text(friends_trips.damaged_count) is some(text) { <p role="alert">{text}</p> }
  if address.has_unreadable_challenge {
    <p role="alert">"That challenge couldn't be read. Ask your friend to send the whole link."</p>
  }
  if links.is_second_trip and address.challenge is some(later) {
    <p role="alert">
      <DriverName name={later.name}/> "'s first trip stands. This link has a different one."
    </p>
  }
  if own_trips.has_unsaved_moves or friends_trips.has_unsaved_trips {
    <p role="alert">
      "Your latest moves couldn't be saved in this browser. A reload will lose them."
    </p>
  }
}
