@import "stet/look";

@palette { color: #c8402f; gray: warm }

:root {
  --ink: #33222b;
  --faded-ink: #6f5a5c;
  --cream: #fff6e0;
  --gold: #ffd23a;
  --font-heading: Rockwell, "Roboto Slab", Georgia, "DejaVu Serif", serif;
  --font-size: 16px;

  /* The page is a painted poster, which looks the same by day and by night. */
  color-scheme: only light;
}

h1, h2, h3 { font-family: var(--font-heading) }

/* The views are laid out in rems, which grow with the browser's font. So each gives its breakpoints
   in ems too, and in the narrowest windows holds its largest parts to a share of the width. */

/* A screen fills what the notices leave of the window. */
body {
  display: flex;
  flex-direction: column;
  min-height: 100dvh;
  background: var(--ink);
  color: var(--ink);
}

main { flex: 1 }
.windshield { position: absolute; inset: 0; width: 100%; height: 100%; max-width: none }
.snapshot { display: block; width: 100%; height: auto }

.round {
  flex: none;
  width: min(2.2rem, 11vw);
  min-height: min(2.2rem, 11vw);
  padding: 0;
  border-radius: 50%;
  background: #33222bcc;
  color: var(--cream);
}
