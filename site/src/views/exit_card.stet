// The middle of the dashboard: what's known about this exit, and the choice to be made.
import icons { Icon }
import ../rules/outlook { Outlook, StarRange, range_by_billboard, range_by_looks }
import ../rules/road { Stars, most_stars }
import ../words

pub view Clues(outlook: Outlook, mile: Int) {
  <Heading outlook={outlook} mile={mile}/>
  <ul class="clues">
    <Clue
      text={words.billboard_clue(outlook)}
      range={range_by_billboard(outlook.sighting, outlook.habit)}
    />
    <Clue text={words.haze_clue(outlook)} range={range_by_looks(outlook.sighting)}/>
    <Clue text={words.range_text(outlook.range())} range={outlook.range()}/>
  </ul>
}

view Clue(text: Str, range: StarRange) {
  <li>
    <span class="clue">{text}</span>
    <span class="scale" aria-hidden="true">
      for stars in 1..=most_stars { <span class.possible={range.has(stars)}>{stars}</span> }
    </span>
  </li>
}

pub view Verdict(outlook: Outlook, stars: Stars, mile: Int) {
  <Heading outlook={outlook} mile={mile}/>
  <div class="verdict">
    <p class="rating">
      <span class="stars" aria-hidden="true">
        for star in 1..=most_stars { <Icon name={icons.star} class.earned={star <= stars}/> }
      </span>
      <strong>{words.stars_text(stars)}</strong>
    </p>
    <p class="review">{words.review(stars)}</p>
    <p class="lesson">"{words.billboard_clue(outlook)}."</p>
  </div>
}

view Heading(outlook: Outlook, mile: Int) {
  <header>
    <span class="exit-number">"Exit {mile}"</span>
    <h2>{outlook.sighting.kind.title}</h2>
    <span class="to-come">{words.exits_to_come(outlook)}</span>
  </header>
}

// The same two buttons serve on the highway and at an attraction, and are never really disabled, so
// that they keep the keyboard's focus for the whole trip.
pub view Choices(is_parked: Bool, is_ready: Bool, on.answer: Bool) {
  <div class="choices">
    <button aria-disabled={not is_ready} on.click={on.answer(false)}>
      <Icon name={icons.arrow_left}/>
      if is_parked { "Save the film" } else { "Drive past" }
    </button>
    <button class="primary" aria-disabled={not is_ready} on.click={on.answer(true)}>
      if is_parked { "Take the photo" } else { "Take the exit" }
      <Icon name={icons.arrow_right}/>
    </button>
  </div>
}
