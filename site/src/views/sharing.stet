// Two ways to show a trip to a friend.
import browser
import icons { Icon }
import widgets/toasts
import ../art/postcard
import ../rules/results { Results }
import ../rules/road { RoadNumber }

pub view Sharing(number: RoadNumber, results: Results) {
  fn save_postcard() {
    canvas = document.create_element("canvas")
    canvas.width = postcard.width
    canvas.height = postcard.height
    postcard.draw(canvas.get_context("2d") else return, number, results)
    if await canvas.blob("image/png") is some(picture) {
      Files.download(File([picture], "road-{number}.png", type: "image/png"))
    } else {
      toasts.show("This browser wouldn't make the postcard.", kind: :error)
    }
  }

  fn copy_challenge() {
    challenge = "I scored {results.yours.score()} in Six Photos Left. Drive the same road: {window.location.href}"
    if await Clipboard.write(challenge) {
      toasts.show("Copied. Your friend will get the same road.", kind: :success)
    } else {
      toasts.show("This browser wouldn't copy it. Send this page's address instead.", kind: :error)
    }
  }

  <button on.click={await save_postcard()}><Icon name={icons.download}/>"Save a postcard"</button>
  <button on.click={await copy_challenge()}><Icon name={icons.link}/>"Challenge a friend"</button>
  <toasts.ToastList/>
}
