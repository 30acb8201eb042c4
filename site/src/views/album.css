.album { background: var(--cream) }

header {
  position: relative;
  height: clamp(16rem, 38dvh, 24rem);
  border-bottom: 6px solid var(--teal);
}

header .round { position: absolute; top: 0.7rem; left: 0.7rem; z-index: 1 }

hgroup {
  position: relative;
  padding: 1.1rem min(3.4rem, 18vw) 0;
  text-align: center;
  text-shadow: 0 2px 6px #2a1840;
}

h1 {
  margin: 0;
  outline: none;
  color: white;
  font-size: clamp(1.4rem, 4vw, 2.6rem);
  line-height: 1.1;
}

hgroup p { margin: 0.3rem 0 0; color: white; font-size: clamp(0.9rem, 2vw, 1.1rem) }

.races {
  display: flex;
  flex-wrap: wrap;
  justify-content: center;
  gap: 0.2rem 2.5rem;
  padding: 0.35rem 1.2rem;
  background: var(--ink);
  color: var(--cream);
  font: 700 clamp(1rem, 2.2vw, 1.25rem) var(--font-heading);
  text-align: center;
}

.races p { min-width: 0; margin: 0 }

.pages {
  display: grid;
  grid-template-columns: minmax(0, 1fr);
  gap: 1.5rem;
  max-width: 72rem;
  margin: auto;
  padding: 1.2rem 1.2rem 3rem;
}

.others {
  display: grid;
  grid-template-columns: repeat(auto-fit, minmax(clamp(40%, 21rem, 100%), 1fr));
  gap: 1.2rem 3rem;
}

ol {
  display: grid;
  grid-template-columns: repeat(6, minmax(0, 1fr));
  margin: 0;
  padding: 0;
  list-style: none;
}

li { margin: 0; background: white; box-shadow: 0 2px 8px #33222b33; text-align: center }

.total {
  display: flex;
  flex-wrap: wrap;
  align-items: baseline;
  gap: 0 0.7rem;
  margin-bottom: 0.7rem;
}

h2 { max-width: 100%; margin: 0; font-size: 1.15rem }
.others h2 { line-height: 1.6 }
.about { flex: 1; color: var(--faded-ink); font-size: 0.9rem }
.total strong { font: 700 1.15rem var(--font-heading); white-space: nowrap }
.yours h2, .yours strong { font-size: 1.6rem }
.yours strong { color: var(--red) }

.prints { gap: 1rem }
.prints li { display: grid; align-content: start; padding: 0.5rem; rotate: -1.5deg }
.prints li:nth-child(even) { rotate: 1.2deg }
.prints li:nth-child(3n) { rotate: 0.4deg }
.caption { margin-top: 0.4rem; font: italic 0.92rem/1.2 var(--font-heading) }
.prints small { color: var(--faded-ink) }
.blank::before { aspect-ratio: 1; background: var(--ink); content: "" }

.thumbnails { gap: 0.4rem }
.thumbnails li { padding: 3px 3px 0; font-size: min(0.8rem, 4vw); font-weight: 700 }

.actions { display: flex; flex-wrap: wrap; justify-content: center; gap: 0.6rem }
.actions :global(button) { min-height: 2.9rem; padding-inline: 1.3rem; font-weight: 700 }

/* The narrow layout (see style.css), which must agree with front_page.css. */
@media (max-width: max(800px, 50em)) {
  .prints { grid-template-columns: repeat(3, minmax(0, 1fr)); gap: 0.6rem }
  .prints li { padding: 0.3rem }
  .caption { font-size: min(0.78rem, 5vw) }
  .about { flex-basis: 100%; order: 1 }
  .total h2 { flex: 1 }
}

/* The tiny layout (see style.css). */
@media (width < 20em) { .prints { grid-template-columns: repeat(2, minmax(0, 1fr)) } }
