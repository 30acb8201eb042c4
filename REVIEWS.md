# Reviews

## 2027-01-09, of 331c758

I drove the built page in headless Chromium. Four bugs turned up, all to do with friends, and the first three only just after the browser was killed.

**Tried, and found right:** 36 random trips with random friends, with 516 screens of clues and mirror, each album, Prudence's choices, the top friends and the record compared with a model of my own. Also double clicks and taps, held keys, keys under the rules dialog, odd addresses, some 40 odd names, eight links opened at once, Back to a stale tab, full, blocked and cleared storage, the postcard, 320 pixels, and 15,000 trips (the front page paints in 0.3 s).

### Bugs, worst first

Each starts in a new profile, where you photograph the first six exits of road 66, for 40 stars. "Kill" is SIGKILL to the whole browser, and the link is then the first page opened in that profile.

1. **After a kill, your own link makes you your own friend, for good.**
   - Input: send a challenge as "Cy". Kill the browser 2 or 10 seconds later. Open that link, `/?road=66&c=sqjmmjfcsqjmmnrtgfkn`.
   - Right: nobody joins. README.md says that a link with your own trip and latest name adds nobody.
   - Seen, 5 times of 5: the album says "A dead heat with Cy". The front page has "Top friend: Cy, with 40 stars" and "Cy: 0 won, 1 tied, 0 lost". There's no warning, and no friend can be removed. The name wasn't lost, since the dialog still offers "Cy". Nobody joins after a normal quit, or a kill 70 seconds later.
2. **After a kill, a friend who has just been saved is sometimes lost, if several tabs open together,** as when a browser restores its session.
   - Input: open Ann's link, `/?road=66&c=dbqsvkmfdstbpmkhgcjtjt`, and kill the browser 2 seconds later. Open four tabs at once: Bo's link, `/?road=66&c=fjpkbddcfjpkbsstgdjv`, then `/?road=66`, and `/` twice. After a few seconds, reload Bo's tab.
   - Right: Ann and Bo are both there. A saved trip is never lost, whatever happens in another tab, and storage has room.
   - Seen, 1 time of 12, and once more with other tabs: Bo joins and the link leaves the address, as it does once he's saved. The page then warns "Your latest moves couldn't be saved", though no move was made, and after the reload he's gone. It didn't happen in 12 tries each with one tab, with two, or after a normal quit.
3. **After a kill, a friend's second, different link is dropped without a word.**
   - Input: open Ann's link from bug 2, and kill the browser 2 seconds later. Open `/?road=66&c=dvbpnqnjdvbpngjngcjtjt`, from an "Ann" with 40 stars.
   - Right: "Ann's first trip stands. This link has a different one." README.md promises that, and it shows after a normal quit.
   - Seen, every time, and mid-trip too: her first trip does stand, but there's no notice, and the address becomes the plain one. So "Ann wins by 10 stars" reads as the result of the link that was just opened.
4. **A friend's name can turn the album's sentence backwards.**
   - Input: `/?road=66&c=fmkdhkrgfmkdhmfqtdmbptghkjjh`, whose name is U+202E and then "Eve". For this one I had the ticket's 48 stars.
   - Right: "by 8 stars" reads forwards, as the words after that name do on the front page.
   - Seen: the line under the headline shows as "You beat srats 8 yb evE".

### For the owner to decide

README.md names or allows each of these, and I saw each happen.

- **Should a failure to save your name get a warning?** Send a challenge as "Cy" while storage is full, make room, and open your own link. You become your own friend for good, as in bug 1.
- **Should a friend be removable?** That would undo the case above and bug 1, as well as any unwanted link, which joins at once on a road that you've begun.
- **May a friend be called "Prudence"?** The album then says both "You beat Aunt Prudence by 3 stars!" and "You beat Prudence by 8 stars". A name of one invisible character, U+200B, is accepted too.
- **Should a logbook that's cut short keep its whole entries?** With three trips and the last three bytes gone, none is listed, though two are intact. The page does say so.
- **Is it enough to warn when two tabs save at once?** With moves timed to the same millisecond on two roads, one was written over 10 times of 10, each with a warning. A person is unlikely to manage that.
- **Should a road that's under way name its top friend?** The ticket asks for that, and the page waits until the trip is over. This is README.md's open question.
