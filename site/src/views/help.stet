// The keys, and the rules in full.
import widgets/dialog
import widgets/shortcuts { Command }
import ../rules/road { exit_count, thickest_haze, worst_habit }
import ../rules/trip { most_stops }

pub type Shortcut = say_no | say_yes | show_help

pub const commands: List<Command<Shortcut>> = [
  Command { id: :say_no, label: "Drive past, or save the film", keys: "left" },
  Command { id: :say_yes, label: "Take the exit, or the photo", keys: "right" },
  Command { id: :show_help, label: "Show these rules", keys: "?" },
]

pub view Help(on.close) {
  <dialog.Dialog aria-label="Rules of the road" class="rules" on.close={on.close()}>
    <div class="stack">
      <h2 tabindex="-1" autofocus>"Rules of the road"</h2>
      <p>
        <strong>"The road. "</strong>
        "Its {exit_count} attractions are dealt from a deck with two each of 1 to 10 stars. "
        "Your score is the stars in your six photos."
      </p>
      <p>
        <strong>"The clues. "</strong>
        "Each owner adds 0 to {worst_habit} stars to all their billboards, and one stop tells you how many. "
        "The haze can make things look up to {thickest_haze} stars better or worse."
      </p>
      <p>
        <strong>"Your edge. "</strong>
        "No two owners share a habit. The dashboard doesn't use this, or earlier billboards, "
        "so you can sometimes rule out more than it does."
      </p>
      <p>
        <strong>"The gas. "</strong>
        "There's enough for {most_stops} stops, with or without a photo. "
        "The trip ends when the road, the film or the gas runs out."
      </p>
      <p>
        <strong>"Aunt Prudence. "</strong>
        "She gets the same clues, film and gas. She holds out for 8 stars at first, and for one "
        "fewer every ten miles, but will take anything rather than waste an exposure."
      </p>
      <p>
        <strong>"The mirror. "</strong>
        "Prudence and any friends who have challenged you follow your car, so it tells only of "
        "exits that you've left behind: what each did at the last one, and their photos left. "
        "Their stars count only where you stopped too, and their other photos are unseen."
      </p>
      <p>
        <strong>"The Old Trucker. "</strong>
        "He knows the whole road, and always brings home the best album that there is. "
        "You can match his score, but never beat it."
      </p>
      <shortcuts.Sheet commands={commands}/>
      <button class="primary" on.click={on.close()}>"Back to the road"</button>
    </div>
  </dialog.Dialog>
}
