# Reviews

## 2027-01-09, of 331c758

I drove the built page in headless Chromium. Four bugs turned up, all to do with friends, and the first three only just after the browser was killed.

**Tried, and found right:** 36 random trips with random friends, with 516 screens of clues and mirror, each album, Prudence's choices, the top friends and the record compared with a model of my own. Also double clicks and taps, held keys, keys under the rules dialog, odd addresses, some 40 odd names, eight links opened at once, Back to a stale tab, full, blocked and cleared storage, the postcard, 320 pixels, and 15,000 trips (the front page paints in 0.3 s).

### Bugs, worst first

Each starts in a new profile, where you photograph the first six exits of road 66, for 40 stars. "Kill" is SIGKILL to the whole browser, and the link is then the first page opened in that profile.

1. **After a kill, your own link makes you your own friend, for good.**
   - Input: send a challenge as "Cy". Kill the browser 2 or 10 seconds later. Open that link, `/?road=66&c=sqjmmjfcsqjmmnrtgfkn`.
   - Right: nobody joins. README.md says that a link with your own trip and latest name adds nobody.
   - Seen, 5 times of 5: the album says "A dead heat with Cy". The front page has "Top friend: Cy, with 40 stars" and "Cy: 0 won, 1 tied, 0 lost". There's no warning, and no friend can be removed. The name wasn't lost, since the dialog still offers "Cy". Nobody joins after a normal quit, or a kill 70 seconds later.
2. **After a kill, a friend who has just been saved is sometimes lost, if several tabs open together,** as when a browser restores its session.
   - Input: open Ann's link, `/?road=66&c=dbqsvkmfdstbpmkhgcjtjt`, and kill the browser 2 seconds later. Open four tabs at once: Bo's link, `/?road=66&c=fjpkbddcfjpkbsstgdjv`, then `/?road=66`, and `/` twice. After a few seconds, reload Bo's tab.
   - Right: Ann and Bo are both there. A saved trip is never lost, whatever happens in another tab, and storage has room.
   - Seen, 1 time of 12, and once more with other tabs: Bo joins and the link leaves the address, as it does once he's saved. The page then warns "Your latest moves couldn't be saved", though no move was made, and after the reload he's gone. It didn't happen in 12 tries each with one tab, with two, or after a normal quit.
3. **After a kill, a friend's second, different link is dropped without a word.**
   - Input: open Ann's link from bug 2, and kill the browser 2 seconds later. Open `/?road=66&c=dvbpnqnjdvbpngjngcjtjt`, from an "Ann" with 40 stars.
   - Right: "Ann's first trip stands. This link has a different one." README.md promises that, and it shows after a normal quit.
   - Seen, every time, and mid-trip too: her first trip does stand, but there's no notice, and the address becomes the plain one. So "Ann wins by 10 stars" reads as the result of the link that was just opened.
4. **A friend's name can turn the album's sentence backwards.**
   - Input: `/?road=66&c=fmkdhkrgfmkdhmfqtdmbptghkjjh`, whose name is U+202E and then "Eve". For this one I had the ticket's 48 stars.
   - Right: "by 8 stars" reads forwards, as the words after that name do on the front page.
   - Seen: the line under the headline shows as "You beat srats 8 yb evE".

### For the owner to decide

README.md names or allows each of these, and I saw each happen.

- **Should a failure to save your name get a warning?** Send a challenge as "Cy" while storage is full, make room, and open your own link. You become your own friend for good, as in bug 1.
- **Should a friend be removable?** That would undo the case above and bug 1, as well as any unwanted link, which joins at once on a road that you've begun.
- **May a friend be called "Prudence"?** The album then says both "You beat Aunt Prudence by 3 stars!" and "You beat Prudence by 8 stars". A name of one invisible character, U+200B, is accepted too.
- **Should a logbook that's cut short keep its whole entries?** With three trips and the last three bytes gone, none is listed, though two are intact. The page does say so.
- **Is it enough to warn when two tabs save at once?** With moves timed to the same millisecond on two roads, one was written over 10 times of 10, each with a warning. A person is unlikely to manage that.
- **Should a road that's under way name its top friend?** The ticket asks for that, and the page waits until the trip is over. This is README.md's open question.

## 2027-01-09, of 976f149

This second review looked where the first didn't: at the browser around the page. I drove the released build in headless Chromium, and found three more bugs. The four above are still unfixed, and I didn't try them again.

**Tried, and found right:** 45 moves that were followed at once by a reload, a closed or crashed tab or a quit, or made while three tabs loaded. A move as soon as the page allows one after a kill, and a clock that's set back or on. Double clicks and taps on "Back to the road" or a listed trip, where the second lands on a choice. Arrow keys with modifiers, the rules left open as a trip ends, the table sorted by every column, pasting a challenge that was copied over plain http, and muting. Memory stayed level over 192 changes of screen. An album opens in 2 s with 40 friends, and 7 s with 150.

### Bugs, worst first

Each starts in a new profile.

1. **A sleeping tab undoes the deletion of the browser's data, and takes over a trip begun since.**
   - Input: in tab A, photograph the first six exits of road 66, open Ann's link, `/?road=66&c=dbqsvkmfdstbpmkhgcjtjt`, and go to the front page. Freeze A, as Chromium does to an idle tab (I used `Page.setWebLifecycleState`). Delete the browsing data in Chromium's settings. In tab B, hit the road on `/?road=66`, which is fresh again, and take exit 2. Wake A, and press "Hit the road".
   - Right: the old trip and Ann stay gone, and B stays parked at exit 2. README.md says that a tab forgets its trips and friends if storage is cleared. It does so if A was awake, or if nothing was saved before it woke.
   - Seen, 3 times of 3: A wakes with the deleted trip and Ann, and warns "Your latest moves couldn't be saved". The press saves both again. B jumps from exit 2 to the deleted trip's album, "Aunt Prudence wins by 5 stars", and the new trip can't be finished.
2. **A trip that's saved by a tab of the earlier version is turned back, with no warning.** It needs a tab that has stayed open since before 30785ee.
   - Input: serve a build of c5d14fd. In tab A, hit the road on `/?road=66` and drive past exit 2. Serve today's build at the same address, and in tab B hit the road on `/?road=8`. In A, photograph the next six exits, which gives the album "Aunt Prudence wins by 1 star". Reload A.
   - Right: the same album, as there is if B only looks at the front page. README.md says that a saved trip that can be read is never lost or turned back, whatever happens in another tab.
   - Seen: the car is back at exit 4 with "6 photos left". The album is gone, and the road can be driven again by someone who has seen all of it.
3. **With a larger font, the count of photos left is cut off, where no scrolling reaches it.**
   - Input: set the browser's font size to 20 ("Large"), in a window 960 by 950, which is half of a common screen. Photograph the first five exits of road 9.
   - Right: "1 photo left" and the film can be read, as they can at that size in a window 800 or 1280 wide.
   - Seen: the dashboard starts 61 pixels off the left edge, so the heading reads "to left" and the first photos are hidden. The owners' habits run off the right, and need a sideways scroll. At size 24 ("Very large"), 168 pixels are lost, with the whole heading and four of the six frames. At 1024 wide it's 30 and 136 pixels.

### For the owner to decide

I saw each of these happen.

- **Should two spellings of one name be one friend?** Links from "Zoë" with U+00EB, and with "e" and U+0308, give two friends who look the same. The album says both "Zoë wins by 4 stars" and "A dead heat with Zoë". README.md says that names are exact.
- **Should a name be allowed line breaks, or any number of accents?** A link from "A" with 600 of U+0301 draws a streak up through the list of trips. A hand-made one with ten line breaks leaves a tall gap in the album and the record. Both stay, since no friend can be removed.
- **Should the page work in a high-contrast theme?** With dark forced colors, the chart's names and exit numbers are all but invisible, and the clues' scales mark no ratings. The clues' sentences can still be read.
- **May the odometer cover the best attractions on a phone?** At 390 by 664, parked at exit 7 of road 8, it hides the top of the ten-star robot's head. On a small phone on its side, 568 by 320, the clues and both choices need a scroll.
- **Should Back return to your place among the older trips?** After two presses of "Older trips" and a look at an album, Back lists only four again.
