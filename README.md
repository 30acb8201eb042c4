# Six Photos Left

A take-it-or-leave-it road trip game, drawn on a 2D canvas. You have six exposures and forty miles of giant lobsters, leaning teapots and concrete dinosaurs. At each of 16 exits you get a boastful billboard and a blur on the horizon, and you take the exit or drive past for good. If you stop, you see what it's really worth, from 1 to 10 stars, and decide whether it deserves a picture. Your album is scored against sensible Aunt Prudence, and against the Old Trucker, who knows the whole road.

Use the two buttons, or the ← and → keys. `?` shows the rules. At the end you can see everything that you missed, save the album as a postcard, or copy a link that challenges a friend to beat your trip.

    stet run --watch    # serves it at http://127.0.0.1:8080
    stet test --scripts # needs Node 22.15 or later, and Chromium
    stet prove
    stet release        # writes the site to site/dist, to be served at the top of a host

It's written in Stet, whose pages are experimental. It has been tried only in Chromium.

## What must always hold

- A saved trip that can be read is never lost or turned back, whatever happens to another entry or in another tab. The one exception is a tab of the oldest version, as "Roads and trips" says.
- What you've deleted stays deleted, and never displaces a trip begun since.
- A kill loses no trip or friend that was saved two seconds earlier, and makes up none.
- While an undriven road can be won, every road that the game picks can be.
- Every road keeps its attractions, clues and scores, so a link or a saved trip always opens on the same road.
- Every trip and friend that's been saved, and every link that's been sent, opens as it did.
- Until your trip is over, nothing shown about another driver depends on the exit that you're at or a later one, or gives the rating of an attraction that you didn't stop at. The one exception is the notice that a friend's first trip stands.
- A friend's score is what their trip earns by your rules, so it's never above the Old Trucker's.
- No link ever changes a move of yours.
- A top friend's score in the list of trips is the one that the album gives them on that road, and no other friend there has more.
- Looking at the list of trips changes no trip, yours or a friend's.

## Roads and trips

- **The game picks roads that can be won.** That's an undriven road where the Old Trucker outscores Aunt Prudence, or any undriven road if none of those is left. A link opens any road, including the 20,999 of the 99,999 where she can only be tied. Once every road has been begun, the front page says so, and no new one is offered.
- **The dashboard and Aunt Prudence don't use earlier billboards,** or that no two owners share a habit. That's a careful player's edge, and the rules dialog says so.
- **The front page lists the four trips that were begun last.** While there are more, "Older trips" lists up to twenty more with each press, newest first. Coming Back to it lists four again.
- **A damaged entry in the logbook costs only its own trip.** The page says how many were lost, or that earlier trips couldn't be read if the text as a whole is unreadable, until the logbook is next saved.
  - A lost road can be driven afresh, though the player may remember it.
  - Text that isn't JSON, such as one that was cut short, is unreadable as a whole, even where some of its entries are intact.
  - Damaged text is copied to "logbook.unread" before it's replaced, though the page can't bring it back.
  - Of two entries for one road, the first stands unless the second carries on from it. The other counts as lost.
- **The game plays on when storage is full,** and warns above the screen that a reload will lose the latest moves. Once there's room, the next move saves them all, and keeps what other tabs have saved. If two tabs moved on the same road, the trip that was saved stands, even if their moves agree as far as it goes. A failure to save the choice of sound gets no warning.
- **If two tabs save within a few milliseconds, one's move may be written over.** That tab then warns, which is taken to be enough, and its next move saves both.
- **Moves in a tab that's been left open from the oldest version may be lost.** That version kept the logbook elsewhere, which is read only until this one has saved.
- **An open tab remembers its trips.** If they're damaged or written over in storage, its next move saves them again.
- **Deleting the browser's data makes every tab forget its trips and friends,** even one that sleeps until another has begun a new trip. Each new logbook is saved beside a random mark, and a tab takes the data as deleted once the logbook or a mark that it has seen is gone. A logbook from an earlier version has no mark, and counts as deleted once a marked one takes its place.
  - So damage that removes the logbook or its mark counts as deletion. The tab then keeps just what's in storage, and drops its unsaved moves and friends without a warning.
  - A tab that's still running an earlier version neither makes marks nor looks for them, so deletion can be missed while one is open.

## Friends

- **"Challenge a friend" asks your name, and remembers it.** A name is 1 to 12 characters once spaces at its ends are dropped. A character is what a reader would count as one, such as a flag or a letter with its accents. If the browser won't copy the link, it's shown.
- **A name keeps to one line, and leaves the words around it alone.** A run of line breaks shows as one space, and Unicode's embeddings, overrides and isolates are left out, in the copied message too. Accents that pile beyond the line are cut off. A name that's too wide for its place ends in "…", except that the chart squeezes it and the table scrolls. The link and the saved trip keep the exact name.
- **The link has the road, your name and your finished trip,** and needs no server. The name and the trip are a run of letters, whose length depends only on the name. That hides them from a glance, but not from someone who reads this code, and a link doesn't prove who sent it.
- **A friend joins when you hit the road,** or at once on a road that you've begun or finished. On an undriven road, only the link that's open when you hit the road joins. A challenge that's cut short or changed, or isn't a finished trip within the rules, is said to be unreadable, and the road opens without it. A link that's cut before its `&c` is just a link to a road.
- **A road keeps any number of friends, with one trip each.** They're known by their exact names, so "ann" isn't "Ann", and names may look alike, look blank or be "Prudence". They're listed in order of name, without regard to case or accents. No friend can be removed.
  - A link does the same after the browser was killed as after a normal quit.
  - The first trip stands, and if a later link differs, the page says so until your next move. It's been decided that it does so at once, even mid-trip when the two differ only on the road ahead. It never says where they differ.
  - A link with your own trip and the name that you last sent a challenge under adds nobody. It's been decided that only that latest name is your own. So if you change it and then open one of your older links, the old name joins as a friend.
  - Once a friend's trip is saved, the address becomes the road's plain one.
- **Friends' trips are saved as safely as yours.** Full storage raises the same warning, and the next move saves them. If two tabs took different trips for one friend, the one that was saved stands. An open tab remembers them as it does yours. A failure to save your name gets no warning, so your own link can then add you as a friend.
- **Damage to a friend's trip costs no other trip,** and damage to yours costs no friend's. The page says how many were damaged, until your next move. A move or a new friend copies each to "logbook.unread" and removes it, so a reload after that doesn't say it again. The friend's link brings the trip back.
- **The rear-view mirror shows Prudence and then each friend,** as they were when they'd left the exit that you last left. It gives what they did there, their photos left, and their stars at attractions where you stopped too. Their other photos are counted as unseen. It has room of its own above the road, and scrolls if there are too many drivers to fit. A car's color goes by its place in the list. The dashboard's clues take nothing from it.
- **The album has each friend between Prudence and the Trucker,** with photos, a total, a row in the chart and a column in the table. Each gets a line under the headline. The table can't be sorted by a friend's column. The headline and the postcard leave friends out.
- **Each finished road in the list of trips names its top friend,** on a second, smaller line of its link, whether or not they beat you. Two who tie are both named. Of three or more, the first in order of name is named, and the others are counted. Prudence and the Trucker aren't friends, and a road with no friends has no such line. It keeps up with other tabs.
- **A road that's under way names no friends in the list,** since who's top can depend on the road ahead.
- **The front page gives your record** against Prudence, and against each friend over the roads that you share. Only trips that you've finished count, each once, and anyone with nothing counted is left out. Equal scores are a tie, even for a perfect album.

## The screens

- **No screen runs off either side,** from 320 pixels wide, with the browser's font at any size from 16 to 24. A larger font gets the layout of a smaller window. The album's table scrolls sideways within itself.
- **The odometer may overlap an attraction,** as on a small phone.
- **High-contrast themes aren't catered for.**

## Choices that the brief left open

- **There's gas for eight stops.** If stopping were free, you'd take every exit and the billboards wouldn't matter. A trip ends when the road, the film or the gas runs out.
- **Each of five owners adds a fixed 0 to 6 stars** to their billboards. The habits are dealt afresh for each road, no two alike, and one stop gives an owner away.
- **The haze is worth up to three stars either way.** The dashboard works out which ratings fit both clues. Sometimes only one does, though the picture stays blurred.
- **The car waits at each exit,** so there's no clock to beat.
- **Aunt Prudence wants 8 stars, and one fewer every ten miles.** She takes anything rather than waste an exposure. She doesn't count cards or ease up because she has film to spare, so on most roads she can be beaten.
- **A road is driven once.** Every move is saved in the browser, and opening that road again carries on from there or shows its album, even if the browser was killed. Nothing stops someone from clearing that storage, or from working the road out from its number.

## The rules, and how they're checked

These are proved for every road and every sequence of moves, apart from the parts that are marked as only tested. The claims are in site/src/rules.

| Rule | Where |
|-|-|
| Each photo uses exactly one of the six exposures, and nothing else uses film. It scores what its attraction is really worth. | `Trip`, `Trip.make`, `Trip.score` |
| No move goes back. A photo is of an attraction that the driver stopped at, none is photographed twice, and there are at most eight stops. | `Trip`, `Trip.make` |
| Both choices are open until the road, the film or the gas runs out, and the trip ends then. | `Trip.allows`, `Trip.is_over` |
| A billboard says the truth plus its owner's habit, and an attraction looks like the truth plus its haze, kept from 1 to 10. A habit is learned only by stopping at one of that owner's attractions, and is then right. | `Road.sighting`, `Trip.habit_learned` |
| The dashboard's range always holds the truth. It holds just the ratings that fit this exit's billboard and looks, and the owner's habit if that's been learned. | `Trip.outlook`, `Outlook.range` |
| What a driver knows at an exit doesn't depend on the road ahead, or on the worth of anything that they haven't stopped at, beyond this exit's two clues. | `outlook_keeps_secrets` |
| The rival never peeks. Whether she takes an exit depends only on the clues so far and on what she found at her earlier stops. Whether she takes the photo depends only on those and on what she finds there. | `never_peeks`, `rival.drive` |
| Her standard is 8 stars, and one fewer every ten miles, or 1 once she has no exit to spare. It never rises. | `standards_fall_with_the_miles`, `standards_only_fall` |
| She stops where the middle of the range meets her standard, or is half a star short and she has gas to spare. She photographs what meets it, and settles for less only when short of gas. Her trip always ends, with six photos. | `rival.choose`, `rival.drive` |
| The all-knowing score is never below yours or the rival's, and comes from a trip that keeps the same rules. | `is_never_beaten`, `Results`, `trucker.drive` |
| Apart from friends', the trips that the album compares are the one that your moves make, the rival's and the trucker's. Who won, and by how much, agrees with their scores. | `Results.new`, `Results.standing` |
| The figures for the chart and the table give each exit's billboard and stars, what each driver did there, and the rival's standard there. An exit that a driver never reached is neither passed nor stopped at. | `recaps` |
| The mirror's figures give each driver as of the exit that you last left: what they did there, their photos left, their stars where you stopped too, and how many other photos they have. | `glimpse_of` |
| Those figures don't depend on what anyone does at your exit or later, and use only the ratings of your own earlier stops. Prudence's don't depend on the attractions still to come. That the mirror shows just these figures is only tested. | `mirror_keeps_secrets`, `rival_tells_nothing_ahead` |
| A challenge is a finished trip within the rules, and a link is read only if it's exactly the one for such a trip on that road. Both are checked on every call. That every finished trip makes a link that reads back is only tested. | `Challenge`, `challenge_from`, `read_code` |
| A friend's trip in the album is driven again by your rules, and its score is never above the Old Trucker's. | `Results`, `Results.new`, `Challenge.trip` |
| A friend joins unless that name already has a trip on the road, or the challenge is your own. Joining changes no other friend's trip. Knowing which challenge is your own is only tested. | `Roster`, `Roster.join`, `Roster.overrules` |
| When a tab catches up with storage that hasn't been cleared, it gets every friend's trip that's saved, and keeps its other friends. A road lists just its own friends. Their order is only tested. | `Roster.catch_up`, `Roster.on_road` |
| A friend's entry reads back as it was saved. Whatever else is damaged, each friend whose entry can be read stays on their road, and each other entry is listed as damaged. That each is then given the trip in their entry is only tested. | `text_of`, `read_entries` |
| Your record counts wins, ties and losses on the roads that you've finished. Against Prudence that's all of them, and against a friend it's those that you share. Anyone with nothing counted is left out. | `record_against_rival`, `records_against` |
| A road with friends has a top friend once your trip on it is over, and not before. It's the friend with the most stars in the album, or all who tie for that, in the album's order and with the album's score. The line's wording is only tested. | `top_friends` |
| The road that's picked is undriven, and one is picked unless all have been begun. If the Old Trucker outscores the rival on any undriven road, he does on the one that's picked. That both buttons use this pick is only tested. | `pick_road`, `can_be_won`, `trucker.score` |
| A new road starts with no moves. Recording a move only adds it to the end of its own road's list. | `Logbook`, `Logbook.begin`, `Logbook.record` |
| When a tab catches up with storage that hasn't been cleared, it gets every saved trip in full. If another tab has saved a move on a road, that trip stands, and this tab's unsaved moves there are dropped. On every other road it keeps its own moves. | `Journal`, `Journal.catch_up` |
| A logbook that the page has saved reads back as it was. In a damaged one, each road with a readable entry keeps the moves of one such entry. Finding those entries, choosing between two for one road, counting the lost ones and reading an earlier version's logbook are only tested. | `read`, `book_of` |
| Adding moves to a saved trip keeps every photo and stop so far, never goes back, and gains nothing at an exit that was passed. | `replay`, `more_moves_never_go_back`, `growing_never_turns_back` |

These are proved in site/src/art, of what the drawing code is asked to draw:

| Rule | Where |
|-|-|
| The scene is given an attraction's worth only where you've stopped. Any other is to be drawn blurred, and only as good as it looks. | `sites_near`, `Site.appearance` |
| An album's photos are of its own exits, in order, with their true ratings. | `photos_of` |
| A billboard is written with its owner, title and boast, an exit sign with its mile, the postcard with its scores, and a photo on it with its caption. Their wording, and that the postcard has your photos, are only tested. This rests on Stet's experimental model of a page. | `draw_billboard`, `draw_exit_sign`, `postcard.draw`, `draw_print` |

These are proved in site/src/travels.stet and friends.stet, and rest on the same model:

| Rule | Where |
|-|-|
| A save keeps, in full, every trip that it has just read from the logbook, and leaves the logbook alone if it finds that it has changed since. Copying damaged text aside never writes over the logbook, and marking a new logbook writes only marks. | `save`, `set_aside`, `mark_new_logbook` |
| Saving a friend's trip only fills that friend's own key, while it's empty. An entry is removed only after it was found unreadable. That a copy of it is kept, and that nothing else is removed with it, are only tested. | `add_entry`, `remove_if_damaged` |

The compiler also checks these:

- The page writes to the browser's storage only in those ways, or to mute the sound or remember your name.
- Taking up a link makes no move, and writes only to save friends or remove their damaged entries.
- The list of trips writes nothing.

### Where the proofs stop

No proof says what a view shows or which pixels get painted, or that the page passes the rules the right road and moves. Nor does one say that a move or a friend does get saved, or that muting and remembering your name leave the logbook alone.

The proofs also take storage as the page finds it:

- A browser has no lock on its storage, so if two tabs save within a few milliseconds, no proof stops one from writing over the other.
- What a killed browser lost comes back a moment after the page opens, and a link waits for that. The page knows that moment because Stet reads a file only after it, which Stet doesn't promise, so a script tests it.

These are only tested:

- The deal uses no card more often than the deck holds it, and each road is dealt as it always has been. Both are tried on all 99,999 roads.
- A tab forgets its trips and friends when storage has been cleared, and only then. That includes a tab that slept through it, which is also tried in a real Chromium.
- The table's words, such as "Trip over" at an exit that a driver never reached.
- Parked or waiting at an exit, the odometer gives that exit's number. It's read at all 16.
- The wording of the signs, the warnings and the album's remarks. The warnings are tried with every mix of exits, gas and film.
- All that the page shows and does, mostly on road 66. Tests in Chromium read back the clues, the dashboard, the album and the table. They try double clicks, held keys, reloads, two tabs, full or damaged storage, a logbook from an earlier version, and windows from 320 pixels wide.
- Each button that saves anything keeps all of 300 earlier trips, and a new road keeps their unsaved moves. Three tabs that share full storage are compared with a plain model.
- A trip outlasts a killed browser and a spell of full storage, and every screen is painted again after a reset of the graphics. The scripts in test/ do all three to a real Chromium.
- Sending and taking up a challenge, the mirror, and friends in the album and the record, including with full or damaged storage and three tabs. Links are cut at every length, and changed at every letter. The mirror is tried with 4 and 40 friends, and the chart with 150.
- Every screen's width in a real Chromium, at font sizes 16, 20 and 24, wherever a layout is at its narrowest.
- Odd names, on every screen that shows one. In a real Chromium the letters have to run forwards, and all but the name's own lines have to look as they do with "Ann". Ordinary accents aren't cut off, in the fonts that the tests' machine has.
- The top friend's line: with ties, on older roads and one that's under way, with a second tab or full storage, and at 320 pixels wide.
- Friends outlast a real Chromium that's killed or full, and the link is shown when it refuses to copy.
- Links after a kill: your own, a known friend's, their second and a new friend's, with more or less lost and a slow disk. A new friend's is also tried with four tabs that open together.
- What's on the canvases, by sample pixels. An attraction has no hard edge from the highway, and is sharp and in its true condition once you park. The saved postcard has the photos of your own album. The chart has the rival's standard, including on road 227, where she runs short of exits.

The artwork and the placing of text on the canvases were checked only by eye. The sounds run in the tests, but nobody has listened to them.

## The code

| In site/src | |
|-|-|
| rules/ | The deck, a trip, the two other drivers, the pick of a new road, and the logbook with how it's read and merged. Also the mirror's glimpses, challenges and their links, the roster of friends, a road's top friends and the record. It has no vars or views. |
| art/ | Everything that's drawn on a canvas. There are no picture files, apart from the tab's icon. |
| views/ | The front page, the drive, the album and the notices above them. |
| travels.stet, friends.stet | Saving your trips and your friends', noticing a deletion, waiting out a kill, and the address. |
| words.stet, sound.stet | The sentences, and the tones. |

The page uses Stet's look, icons, dialog, shortcuts, toasts and extra/data_table. The warning about saving isn't a toast or Stet's own notice, since those float over the choices. The chart is drawn by hand, since this copy of Stet has no part for charts. The mirror and the record are short lists of sentences with nothing to sort, so they aren't data tables, and each driver has a car in place of Stet's avatar.
