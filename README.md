# Six Photos Left

Six Photos Left is a road trip game in a web page, about choosing without a second chance. You have six exposures and forty miles of giant lobsters, leaning teapots and concrete dinosaurs, and you try to bring home the best album.

## How it's played

A road has 16 exits, each with an attraction that's worth 1 to 10 stars. The car waits at each exit, and you get two clues:

- **The billboard exaggerates.** Each of five owners adds a fixed 0 to 6 stars, which is their habit. Habits are dealt afresh for each road, no two alike, and one stop gives an owner away.
- **The view is hazy,** so an attraction can look up to three stars better or worse than it is.

The dashboard shows which ratings fit both clues. You then drive past for good, or take the exit, see the truth, and decide whether it deserves a photo. **There's gas for only eight stops,** and the trip ends when the road, the film or the gas runs out. Choose with the two buttons or the ← and → keys, and press `?` for the rules.

Your score is the stars in your photos, and the album compares it with two other drivers'. **Aunt Prudence** sees only what you could. She wants 8 stars at first and one fewer every ten miles, and takes anything rather than waste an exposure. **The Old Trucker** knows the whole road, so you can match him but never beat him.

From the album you can see all that you missed, save a postcard, or copy a link that challenges a friend. Whoever opens it drives the same road, with you in their rear-view mirror.

## Running it

The game is written in Stet, whose pages are experimental, and has been tried only in Chromium. You need Node 22.15 or later, and the tests need Chromium.

    stet run --watch     # serves it at http://127.0.0.1:8080
    stet test --scripts  # runs the tests, and the scripts in test/
    stet prove           # proves the claims
    stet release         # writes the site to site/dist, to be served at the top of a host

### An example trip

Open http://127.0.0.1:8080/?road=66 and press "Hit the road". A road can be driven only once, so use a new private window to try it again.

At exit 2, the Colonel's billboard says 8 and his duck looks like 3, so the dashboard says "So it's 2 to 6 stars". Press "Take the exit". The duck is worth only 2, so press "Save the film". Now you know that the Colonel adds 6, and when he claims 11 at exit 4, the dashboard says "So it must be 5 stars".

Photograph these exits, with "Take the exit" and then "Take the photo", and "Drive past" the others.

| Exit | 4 | 9 | 12 | 17 | 24 | 37 |
|-|-|-|-|-|-|-|
| Stars | 5 | 9 | 8 | 6 | 10 | 10 |

That makes 48 stars, to Prudence's 45 and the Trucker's 53. The album says "You beat Aunt Prudence by 3 stars!"

## Rules that must always hold

There's no server, so everything is saved in the browser. A browser is *killed* when it's stopped with no chance to finish saving, as in a crash. A *friend* is someone whose challenge you've taken up.

- Each photo uses exactly one exposure, and a passed attraction never returns.
- Prudence sees only what you could. Everyone scores by your rules, so nobody beats the Old Trucker.
- Until your trip is over, nothing shown about another driver depends on your exit or a later one, or gives the rating of an attraction that you didn't stop at. The one exception is the notice that a friend's second link differs from their first.
- Every road keeps its attractions, clues and scores, and every saved trip, saved friend and sent link opens as it did.
- While an undriven road can be won, which means that the Trucker outscores Prudence there, every road that the game picks can be.
- A saved trip that can be read is never lost or turned back, whatever happens to another trip or in another tab. The one exception is under "Old versions".
- What you've deleted stays deleted, and never displaces a trip begun since.
- A kill loses no trip or friend that was saved two seconds earlier, and makes up none.
- No link changes a move of yours, and looking at the list of trips changes nobody's trip.
- The list of trips gives a road's top friend the score that the album does, and no friend there has more.

## Other rules and limits

### Roads and trips

- **The game picks only undriven roads.** Once all 99,999 have been begun, the front page says so and offers no more. A link opens any road, including the 20,999 where Prudence can only be tied.
- **A road is driven once.** Every move is saved, and opening the road again carries on or shows its album. Nothing stops you from deleting the browser's data, or from working a road out from its number.
- **A careful player has an edge.** Neither the dashboard nor Prudence uses earlier billboards, or that no two owners share a habit. She doesn't count cards, or ease up because she has film to spare. The view stays blurred even when only one rating fits.
- **The front page lists the four trips that were begun last,** newest first. Each press of "Older trips" adds up to twenty, until you leave that page.
- **The front page gives your record** against Prudence, and against each friend on the roads that you share. Each finished trip counts once, and anyone with nothing counted is left out. Equal scores are a tie, even if both are perfect.

### Friends

- **A challenge is a link with the road, your name and your finished trip.** The last two are a run of letters whose length depends only on the name. That hides them from a glance, but isn't secret, and doesn't prove who sent it. If the browser won't copy the link, the page shows it.
- **A name is 1 to 12 characters,** once spaces at its ends are dropped. A flag, or a letter with its accents, counts as one. The page remembers the name that you last sent.
- **A friend joins at once on a road that you've begun.** On an undriven road, only the link that's open when you hit the road joins. Once their trip is saved, the address becomes the road's plain one. A link does the same after a kill as after a normal quit.
- **A challenge is unreadable** if it's cut short or changed, or isn't a finished trip within the rules. The page says so, and opens the road without it. A link that's cut before its `&c` is just a link to a road.
- **Your own link adds nobody,** if it has your trip and your latest name. One that you sent under an older name adds that name as a friend.
- **A road keeps any number of friends, and none can be removed.** They're known by their exact names, so "ann" isn't "Ann", and a name may look blank or be "Prudence". They're listed by name, without regard to case or accents.
- **A friend's first trip on a road stands.** If a later link differs, the page says so at once, even mid-trip, and until your next move. It never says where they differ.
- **The mirror shows Prudence and then each friend,** as they were after the exit that you last left. It gives what they did there, their photos left, and their stars where you stopped too. Their other photos count as unseen, and the dashboard's clues take nothing from it. A car's color goes by its place in the list.
- **The album puts friends between Prudence and the Trucker.** Each has a line under the headline, photos, a total, a row in the chart, and a column that the table can't be sorted by. The headline and the postcard leave them out.
- **Each finished road in the list of trips names its top friend,** if it has any friends, whether or not they beat you. Two who tie are both named. Of more, the first is named and the others are counted. The line keeps up with other tabs.

### Saving

Your own trips are saved in one text, the *logbook*, which has an entry for each road. Each friend's trip is an entry that's saved apart. Every tab also remembers both, so if they're damaged or written over, its next move saves them again.

- **The game plays on when storage is full,** and warns that a reload will lose the latest moves. Once there's room, the next move saves all your trips and friends, and keeps what other tabs have saved. A name or a choice of sound that can't be saved gets no warning, so your own link may then add you as a friend.
- **When two tabs differ, what was saved stands.** That goes for a friend's trip and for your moves on a road, even if those agree as far as the saved ones go. If two tabs save within a few milliseconds, one's move may be written over. That tab then warns, and its next move saves both.
- **A damaged entry costs only its own trip.** The page says how many of yours were lost until the logbook is next saved, and how many friends' until your next move. You can drive a lost road afresh, and a friend's link brings their trip back.
  - A logbook that isn't JSON, such as one that was cut short, is unreadable as a whole, and the page says so.
  - Of two entries for one road, the first stands unless the second carries on from it. The other counts as lost.
  - Damaged text is copied to "logbook.unread" before it's replaced, though the page can't bring it back. A move or a new friend does that to each friend's damaged entry.
- **Deleting the browser's data makes every tab forget its trips and friends,** even one that was asleep. Each new logbook is saved beside a random *mark*, and a tab takes the data as deleted once the logbook, or a mark that it has seen, is gone. So damage that removes either counts as deletion too. The tab then keeps just what's in storage, and drops the rest without a warning.

### Old versions

- **The oldest version of the page kept the logbook in another place,** which is read only while today's has none that can be read. So moves may be lost in a tab that's still running that version.
- **Versions from before marks neither make them nor look for them,** so a deletion can be missed while one is open. An unmarked logbook counts as deleted once a marked one takes its place.

### The screens

- **No screen runs off either side,** from 320 pixels wide, with the browser's font at any size from 16 to 24. A larger font gets the layout of a smaller window. The album's table and a crowded mirror scroll within themselves.
- **The notices and the mirror have room of their own,** above the road. The odometer may overlap an attraction on a small phone.
- **A name keeps to one line, and leaves the words around it alone.** A run of line breaks shows as one space, and characters that override, embed or isolate the direction of text are left out, in the copied message too. Accents that pile beyond the line are cut off. A name that's too wide ends in "…", except that the chart squeezes it and the table scrolls. The link and the saved trip keep the exact name.
- **High-contrast themes aren't catered for.**

## What's proved

These hold for every road and every sequence of moves. The names beside them have the claims. No proof says what a screen shows, or that the page gives these functions the right road and moves.

| Proved of the game | Where |
|-|-|
| Each photo uses one of the six exposures, nothing else uses any, and it scores its attraction's true worth. | `Trip.make`, `Trip.score` |
| No move goes back or undoes a saved one. Each photo is of a different stop, and there are at most eight stops. | `Trip`, `growing_never_turns_back` |
| Both choices are open until the road, the film or the gas runs out, and the trip ends then. | `Trip.allows`, `Trip.is_over` |
| The clues are the truth plus the habit or the haze, with looks kept from 1 to 10. Only a stop teaches a habit, and teaches it rightly. | `Road.sighting`, `Trip.habit_learned` |
| The dashboard's range is just the ratings that fit the clues and any learned habit, and holds the truth. | `Trip.outlook`, `Outlook.range` |
| What a driver knows, and what Prudence chooses, depend only on the clues so far and their own stops. | `outlook_keeps_secrets`, `never_peeks` |
| Her standard is 8 stars and one fewer every ten miles, or 1 once she has no exit to spare. It never rises. | `standards_fall_with_the_miles`, `standards_only_fall` |
| She stops where the middle of the range meets it, or is half a star short and she has gas to spare. She photographs what meets it, settles for less only when short of gas, and ends with six photos. | `rival.choose`, `rival.drive` |
| The album compares the trip that your moves make with the other drivers', who all keep your rules. The Trucker's score is never below another's, and the result against Prudence agrees with the scores. | `Results`, `Results.standing`, `is_never_beaten` |
| The figures for the chart and the table are true to each exit and each driver. | `recaps` |
| The mirror's figures are each driver's as of the exit that you last left. They depend on nothing that's done later, and use only the ratings of your earlier stops. Prudence's don't depend on the road ahead. | `glimpse_of`, `mirror_keeps_secrets`, `rival_tells_nothing_ahead` |
| The scene is given an attraction's worth only where you've stopped, and any other is to be drawn blurred. An album's photos are of its own exits, in order, with their true ratings. | `sites_near`, `Site.appearance`, `photos_of` |
| An undriven road is picked unless there's none, and it can be won if any undriven road can. | `pick_road` |
| A friend joins unless that name has a trip on the road, or the challenge is the one given as yours. No other friend's trip changes, and a road lists just its own friends. | `Roster.join`, `Roster.on_road` |
| Your record counts just your finished roads. A road's top friends are those with the most stars in its album, and there are none until your trip is over. | `record_against_rival`, `records_against`, `top_friends` |
| A new road starts with no moves, and a move is only added to the end of its own road's. | `Logbook.begin`, `Logbook.record` |
| Unless the data was deleted, a tab that catches up with storage gets every saved trip and friend. It keeps its other friends, and its unsaved moves except on a road where another tab has saved one. | `Journal.catch_up`, `Roster.catch_up` |
| A logbook or a friend's entry reads back as it was saved. Once a damaged logbook's readable entries are found, each of their roads keeps one. A friend whose entry can be read stays on their road, and other entries are listed as damaged. | `read_logbook`, `text_of`, `book_of`, `read_entries` |

The next proofs rest on Stet's experimental model of a page. They don't say that anything does get saved, and can't stop two tabs from saving at once.

| Proved of the page | Where |
|-|-|
| A save keeps in full every trip that it has just read from the logbook, and leaves the logbook alone if it finds that it has changed since. Copying damaged text never writes over the logbook, and marking writes only marks. | `save_own_trips`, `set_aside`, `mark_if_new` |
| Saving a friend fills only that friend's key, while it's empty. An entry is removed only after it was found unreadable. | `add_entry`, `remove_if_damaged` |
| A billboard is written with its owner, title and boast, an exit sign with its mile, the postcard with its scores, and a photo on it with its caption. | `draw_billboard`, `draw_exit_sign`, `postcard.draw`, `draw_print` |

The compiler also checks that the page writes to storage only in those ways, or to mute the sound or remember your name. It checks that taking up a link makes no move and writes only to save friends or remove their damaged entries, and that the list of trips writes nothing.

Two rules are checked on every call. A challenge is a finished trip within the rules (`Challenge`), and a link is read only if it's exactly the one for such a trip on that road (`read_code`).

## What's only tested

None of these is proved. The page's tests read back what it shows, mostly on road 66, and the scripts in test/ kill, freeze and fill a real Chromium, and reset its graphics.

- **The deal.** On all 99,999 roads, no card is dealt more often than the deck holds it, and the road is as it always has been.
- **All that the page shows and does.** That includes its wording, the odometer, the order of friends, that the mirror shows just its figures, and that both buttons for a new road use the proved pick.
- **Links.** Every finished trip makes a link that reads back, and the page knows which challenge is your own. Links are cut at every length, and changed at every letter.
- **That moves and friends get saved,** through reloads, full storage, several tabs and a kill, and that muting and remembering your name leave the logbook alone.
- **Damage.** The tests cover finding a logbook's readable entries, choosing between two for one road, counting the lost ones, and reading an old version's logbook. They also cover giving each friend the trip in their entry, copying a damaged entry, and removing nothing else with it.
- **Deletion.** A tab forgets its trips and friends when the data is deleted, even if it's asleep, and only then.
- **Links after a kill.** What a kill took comes back a moment after the page opens, and a link waits for that. Stet doesn't promise the sign that the page goes by, so test/links_after_a_kill.mjs fails if it changes.
- **Layout and names.** Each screen is tried where each layout is narrowest, at font sizes 16, 20 and 24, and with odd names in the fonts of the tests' machine. The mirror is tried with 40 friends, and the chart with 150.
- **The canvases,** by sample pixels. An attraction is blurred until you park, the postcard has your own photos, and the chart has Prudence's standard.

The artwork and the placing of text on the canvases were checked only by eye. The sounds run in the tests, but nobody has listened to them.

## The code

| Where | What it has |
|-|-|
| site/src/app.stet | It chooses the screen. |
| site/src/rules/ | These are the rules, with no vars or views. A `Challenge` is a trip as it's sent and saved, and a `Friend` is that trip driven on the road. |
| site/src/state/ | This is what the page knows and saves, as listed below. |
| site/src/views/ | These are the front page, the drive, the album and the notices. site/style.css lists their layouts. |
| site/src/art/ | This draws all that's on a canvas. The tab's icon is the only picture file. |
| site/src/words.stet, sound.stet | These make the sentences and the tones. |
| site/src/testing/ | These are the tests' helpers. The tests are in .tests files beside their subjects. |
| test/ | These are the scripts for a real Chromium, with their helpers in test/helpers/. |

Each file in site/src/state has one job, and imports only files that are listed above it.

| File | Its job |
|-|-|
| address.stet | It reads and changes the address. |
| own_name.stet | It remembers your name. |
| damage.stet | It copies damaged text aside. |
| own_trips.stet, friends_trips.stet | They hold this tab's trips, and read and write them. |
| deletion.stet | It makes the marks, and tells when the data has been deleted. |
| saving.stet | It keeps the tab in step with storage and other tabs. |
| recovery.stet | It waits for what a kill took to come back. |
| links.stet | It takes up the challenge in the address. |
| travels.stet | It sets out on a road, and makes a move. |

The page uses Stet's look, icons, dialog, shortcuts, toasts and extra/data_table. The warning about saving isn't a toast or Stet's own notice, since those float over the choices. The chart is drawn by hand, since this copy of Stet has no part for charts. The mirror and the record are short lists with nothing to sort, so they aren't data tables, and each driver has a car in place of Stet's avatar.
