// What the player has to be told about their saved trips, or a link. It goes above whichever screen
// is shown, and takes room of its own, so that it covers nothing.
import ../friends
import ../state/address
import ../travels
import ../words
import ./driver_name { DriverName }

pub view Notices() {
  if words.loss_text(travels.loss) is some(text) { <p role="alert">{text}</p> }
  if words.damage_text(friends.damaged_trips) is some(text) { <p role="alert">{text}</p> }
  if address.has_unreadable_challenge {
    <p role="alert">"That challenge couldn't be read. Ask your friend to send the whole link."</p>
  }
  if friends.is_second_link and address.challenge is some(later) {
    <p role="alert">
      <DriverName name={later.name}/> "'s first trip stands. This link has a different one."
    </p>
  }
  if travels.has_unsaved_moves or friends.has_unsaved_trips {
    <p role="alert">
      "Your latest moves couldn't be saved in this browser. A reload will lose them."
    </p>
  }
}
