# Six Photos Left

A take-it-or-leave-it road trip game, drawn on a 2D canvas. You have six exposures and forty miles of giant lobsters, leaning teapots and concrete dinosaurs. At each of 16 exits you get a boastful billboard and a blur on the horizon, and you take the exit or drive past for good. If you stop, you see what it's really worth, from 1 to 10 stars, and decide whether it deserves a picture. Your album is scored against sensible Aunt Prudence, and against the Old Trucker, who knows the whole road.

Use the two buttons, or the ← and → keys. `?` shows the rules in full. At the end you can see everything that you missed, save the album as a postcard, or copy a link that sends a friend down the same road.

    stet run --watch    # serves it at http://127.0.0.1:8080
    stet test           # needs Node 22.15 or later, and Chromium
    stet prove
    stet release        # writes the site to site/dist, to be served at the top of a host

It's written in Stet, whose pages are experimental. It has been tried only in Chromium.

## Choices that the brief left open

- **There's gas for eight stops.** If stopping were free, you'd take every exit and the billboards wouldn't matter. A trip ends when the road, the film or the gas runs out.
- **Each of five owners adds a fixed 0 to 6 stars** to their billboards. The habits are dealt afresh for each road, and one stop gives an owner away.
- **The haze is worth up to three stars either way.** The dashboard works out which ratings fit both clues. Sometimes only one does, though the picture stays blurred.
- **The car waits at each exit,** so there's no clock to beat.
- **Aunt Prudence wants 8 stars, and one fewer every ten miles.** She takes anything rather than waste an exposure. She doesn't count cards or ease up because she has film to spare, so she can be beaten.
- **A road is driven once.** Every move is saved in the browser, and opening that road again carries on from there or shows its album. Nothing stops someone from clearing that storage, or from working the road out from its number.

## The rules, and how they're checked

These are proved for every road and every sequence of moves. The claims are in site/src/rules.

| Rule | Where |
|-|-|
| Each photo uses exactly one of the six exposures, and nothing else uses film. | `Trip`, `Trip.make` |
| No move goes back. A photo is of an attraction that the driver stopped at, none is photographed twice, and there are at most eight stops. | `Trip`, `Trip.make` |
| A billboard says the truth plus its owner's habit. A habit is learned only by stopping at one of that owner's attractions, and is then right. | `Road.sighting`, `Trip.habit_learned` |
| The range of ratings that's worked out from the clues always holds the truth. | `Trip.outlook` |
| What a driver knows at an exit doesn't depend on the road ahead, or on the worth of anything that they haven't stopped at, beyond this exit's two clues. The rival's choice is a function of that alone. | `outlook_keeps_secrets`, and the type of `rival.choose` |
| The rival's standard never rises from one exit to the next, and she ends her trip with six photos. | `standards_only_fall`, `rival.drive` |
| The all-knowing score is never below yours or the rival's, and comes from a trip that keeps the same rules. | `is_never_beaten`, `Results` |
| Recording a move only adds it to the end of its own road's list, and a move that was chosen before another tab's is dropped. | `Logbook.record` |

These are only tested:

- The deal uses no card more often than the deck holds it, and a road's number always deals the same road.
- The rival's choices follow her standard, and her whole trip doesn't change with what she can't see. Both computer drivers do reach the end of their trips.
- All that the page shows and does. Tests in Chromium read back the clues, the dashboard, the album, the table and sample pixels of the canvases. They try double clicks, held keys, reloads, two tabs, full or damaged storage, and five sizes of screen.

The artwork, the placing of text on the canvases and the postcard's layout were checked only by eye. The sounds run in the tests, but nobody has listened to them.

## The code

| In site/src | |
|-|-|
| rules/ | The deck, a trip, the two other drivers and the logbook. It has no vars or views. |
| art/ | Everything that's drawn on a canvas. There are no picture files, apart from the tab's icon. |
| views/ | The front page, the drive and the album. |
| travels.stet, words.stet, sound.stet | Saving and the address, the sentences, and the tones. |

The page uses Stet's look, icons, dialog, shortcuts, toasts and extra/data_table. The chart is drawn by hand, since this copy of Stet has no part for charts.
