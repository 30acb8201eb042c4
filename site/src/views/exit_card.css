header { display: flex; align-items: center; gap: 0.6rem }
h2 { flex: 1; margin: 0; font-size: 1.35rem; line-height: 1.1 }
p { margin: 0 }

.exit-number {
  padding: 0.1rem 0.5rem;
  border-radius: 0.3rem;
  background: #17744a;
  color: white;
  font-weight: 700;
  white-space: nowrap;
}

.to-come { color: var(--faded-ink); font-size: 0.9rem; white-space: nowrap }

.clues { display: grid; gap: 0.3rem; margin: 0; padding: 0; list-style: none }
.clues li { display: flex; align-items: center; justify-content: space-between; gap: 0.5rem }
.clues li:last-child { font-weight: 700 }
.clue { line-height: 1.15 }

.scale { display: flex; flex: none; gap: 2px; font-size: 0.72rem; font-weight: 700 }

.scale span {
  width: 1.25rem;
  border-radius: 3px;
  background: #33222b10;
  color: #33222b55;
  line-height: 1.3rem;
  text-align: center;
}

.scale .possible { background: #a9d8d2; color: var(--ink) }
li:last-child .possible { background: var(--gold) }

.verdict { display: grid; gap: 0.1rem; text-align: center }

.rating {
  display: flex;
  align-items: center;
  justify-content: center;
  gap: 0.6rem;
  font-size: 1.35rem;
}

.stars { display: flex; color: #33222b33 }
.stars :global(svg) { width: 1.1em; height: 1.1em }
.stars :global(.earned) { color: #b9770e; fill: var(--gold) }
.review { font-family: var(--font-heading); font-style: italic }
.lesson { color: var(--faded-ink); font-size: 0.9rem }

.choices { display: grid; grid-template-columns: 1fr 1fr; gap: 0.6rem }

.choices button {
  min-height: 2.9rem;
  font-size: 1.05rem;
  font-weight: 700;
  touch-action: manipulation;
}

.choices button[aria-disabled="true"] { opacity: 0.4 }

/* The snug layout (see style.css). */
@media (max-width: max(1150px, 71.875em)) {
  .clues { font-size: 0.85rem }
  .scale span { width: 1.05rem }
}

/* The phone layout (see style.css), which must agree with drive.css and instruments.css. */
@media (max-width: max(560px, 35em)), (max-height: max(520px, 32.5em)) {
  header { gap: min(0.4rem, 2vw) }
  h2 { font-size: min(1rem, 3.9vw) }
  .clues, .to-come, .exit-number { font-size: min(0.8rem, 3.4vw) }
  .scale { gap: 1px; font-size: min(0.6rem, 3vw) }
  .scale span { width: min(0.9rem, 3.8vw) }
  .rating { flex-wrap: wrap; row-gap: 0; font-size: min(1.15rem, 5.75vw) }
  .choices button { padding-inline: 0.3rem; font-size: min(1.05rem, 4.2vw) }
}
