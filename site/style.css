@import "stet/look";

/* This is --red, written out because the build can't take a variable here. */
@palette { color: #c8402f; gray: warm }

:root {
  --ink: #33222b;
  --faded-ink: #6f5a5c;
  --cream: #fff6e0;
  --gold: #ffd23a;
  --red: #c8402f;
  --teal: #1f9a98;
  --font-heading: Rockwell, "Roboto Slab", Georgia, "DejaVu Serif", serif;
  --font-size: 16px;

  /* The page is a painted poster, which looks the same by day and by night. */
  color-scheme: only light;
}

h1, h2, h3 { font-family: var(--font-heading) }

/* The layouts. A media query can't have a name or use a variable, so each sheet writes its own out,
   under the layout's name. The sheets in one row lay out parts of the same screen, or screens that
   should match, so their queries must agree. A window gets every layout that it's small enough for.

     Layout     Window, in pixels            Sheets                         What changes
     snug       up to 1150 wide              exit_card                      smaller clues
     stacked    up to 900 wide or 520 high   drive, instruments             two-row dashboard
     narrow     up to 800 wide               front_page, album              one column; 3 prints
     phone      up to 560 wide or 520 high   drive, exit_card, instruments  one-column dashboard
     sideways   up to 520 high, 600+ wide    drive                          dashboard beside road
     tiny       under 320 wide               album                          2 prints to a row

   A limit such as max(560px, 35em) is one length twice, at 16 pixels to the em. The views are laid
   out in rems, which grow with the browser's font, so the ems give a larger font the layout of a
   smaller window. The pixels keep a smaller font from lowering the limit, since text that's sized
   by --font-size doesn't shrink. "Tiny" is only in ems, because it's meant for a large font.

   In the narrowest windows, a size such as min(1rem, 3.9vw) holds a part to a share of the width.
   The mirror goes by its own width, as mirror.css says. If you change a limit, change
   tight_widths in src/testing/windows.tests too. */

/* A screen fills what the notices leave of the window. */
body {
  display: flex;
  flex-direction: column;
  min-height: 100dvh;
  background: var(--ink);
  color: var(--ink);
}

main { flex: 1 }
.windshield { position: absolute; inset: 0; width: 100%; height: 100%; max-width: none }
.snapshot { display: block; width: 100%; height: auto }

.round {
  flex: none;
  width: min(2.2rem, 11vw);
  min-height: min(2.2rem, 11vw);
  padding: 0;
  border-radius: 50%;
  background: #33222bcc;
  color: var(--cream);
}
