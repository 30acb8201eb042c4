// What the player has to be told about their saved trips. It goes above whichever screen is shown,
// and takes room of its own, so that it covers nothing.
import ../travels
import ../words

pub view Notices() {
  if words.loss_text(travels.loss) is some(text) { <p role="alert">{text}</p> }
  if travels.has_unsaved_moves {
    <p role="alert">
      "Your latest moves couldn't be saved in this browser. A reload will lose them."
    </p>
  }
}
