// Two ways to show a trip to a friend.
import browser
import icons { Icon }
import unicode
import widgets/dialog
import widgets/toasts
import ../art/postcard
import ../rules/challenge { Name, challenge_from }
import ../rules/link { address_of }
import ../rules/results { Results }
import ../rules/road { RoadNumber }
import ../rules/trip { Trip }
import ../state/own_name
import ../words

pub view Sharing(number: RoadNumber, results: Results) {
  var is_challenging = false

  fn save_postcard() {
    canvas = document.create_element("canvas")
    canvas.width = postcard.width
    canvas.height = postcard.height
    postcard.draw(canvas.get_context("2d") else return, number, results)
    if await canvas.blob("image/png") is some(picture) {
      Files.download(File([picture], "road-{number}.png", type: "image/png"))
    } else {
      toasts.show("This browser wouldn't make the postcard.", kind: :error)
    }
  }

  <button on.click={await save_postcard()}><Icon name={icons.download}/>"Save a postcard"</button>
  <button on.click={@is_challenging = true}><Icon name={icons.link}/>"Challenge a friend"</button>
  if @is_challenging {
    <ChallengeForm number={number} yours={results.yours} on.close={@is_challenging = false}/>
  }
  <toasts.ToastList/>
}

view ChallengeForm(number: RoadNumber, yours: Trip, on.close) {
  var typed: Text = own_name.name else ""
  var problem: Text? = none
  var uncopied: Text? = none

  fn copy_challenge() {
    @uncopied = none
    @problem = words.name_problem(unicode.trim(@typed))
    name = Name.of(unicode.trim(@typed)) else return
    own_name.remember(name)
    sent = challenge_from(number, name, yours) else panic("an album's trip is over")
    link = "{window.location.origin}{address_of(sent)}"
    if await Clipboard.write(
      "{words.name_text(name)} challenges you in Six Photos Left. Drive the same road: {link}"
    ) {
      toasts.show("Copied. Your friend will race you down the same road.", kind: :success)
      await on.close()
    } else {
      @uncopied = link
    }
  }

  <dialog.Dialog aria-labelledby="challenge-title" class="challenge" on.close={on.close()}>
    <form on.submit={await copy_challenge()}>
      <h2 id="challenge-title">"Send your challenge"</h2>
      <p>"Your friend will drive road {number} with you in their mirror."</p>
      <label>
        "Your name"
        <input
          value={edit @typed}
          autofocus
          autocomplete="nickname"
          aria-invalid={@problem is not none}
        />
      </label>
      if @problem is some(problem) { <p class="danger" role="alert">{problem}</p> }
      if @uncopied is some(link) {
        <label>
          "This browser wouldn't copy the link, so here it is to send."
          <textarea class="uncopied" readonly autofocus value={link}></textarea>
        </label>
      }
      <footer>
        <button type="button" on.click={on.close()}>"Close"</button>
        <button class="primary">"Copy the link"</button>
      </footer>
    </form>
  </dialog.Dialog>
}
