.front { display: grid; grid-template-columns: minmax(0, 30rem) 1fr }

/* However long the list of trips, the picture is no taller than the window. */
.poster { position: sticky; top: 0; order: 1; max-height: 100dvh }

.pitch {
  display: grid;
  align-content: center;
  gap: 1.4rem;
  padding: 2rem 2.4rem;
  border-right: 6px solid var(--teal);
  background: var(--cream);
}

/* A wide name mustn't widen the column. */
.pitch, .start, nav { grid-template-columns: minmax(0, 1fr) }

h1 {
  margin: 0 0 0.6rem;
  color: var(--red);
  font-size: clamp(2.2rem, 5.4vw, 4.2rem);
  font-weight: 800;
  line-height: 0.98;
  text-shadow: 0.05em 0.05em 0 var(--gold);
}

hgroup p { color: var(--ink); font: italic 1.2rem/1.35 var(--font-heading) }

.how { display: grid; gap: 0.7rem; margin: 0; padding: 0; list-style: none; counter-reset: step }
.how li { position: relative; margin: 0; padding-left: 2.4rem; line-height: 1.4 }

.how li::before {
  position: absolute;
  left: 0;
  width: 1.7rem;
  border-radius: 0.4rem;
  background: #17744a;
  color: white;
  font-weight: 700;
  line-height: 1.7rem;
  text-align: center;
  content: counter(step);
  counter-increment: step;
}

.start { display: grid; gap: 0.4rem; text-align: center }
.start button { min-height: 3.3rem; font-size: 1.25rem; font-weight: 700 }
.start p { margin: 0; color: var(--faded-ink) }
.start .challenger { color: var(--ink); font: 700 1.1rem var(--font-heading) }

nav { display: grid }
h2 { margin: 0 0 0.3rem; font-size: 1rem }

nav a {
  padding: 0.4rem 0;
  border-top: 1px dashed #33222b44;
  color: var(--ink);
  font-size: 0.92rem;
  text-decoration: none;
}

.first-line { display: flex; justify-content: space-between; gap: 1rem }
nav small { display: block; color: inherit; font-size: 0.8rem }
nav a:hover { color: var(--red) }
nav button { margin-top: 0.3rem }

.record ul { margin: 0; padding: 0; font-size: 0.92rem; list-style: none }
.record li { margin: 0; padding: 0.4rem 0; border-top: 1px dashed #33222b44 }
.record :global(bdi) { font-weight: 700 }

/* The narrow layout (see style.css), which must agree with album.css. */
@media (max-width: max(800px, 50em)) {
  .front { grid-template: minmax(14rem, 1fr) auto / minmax(0, 1fr) }
  .poster { position: relative; order: 0 }
  .pitch { gap: 1rem; padding: 1.2rem; border-top: 6px solid var(--teal); border-right: 0 }
}
