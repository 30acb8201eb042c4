header {
  display: flex;
  flex-wrap: wrap;
  align-items: center;
  justify-content: space-between;
  gap: 0 0.5rem;
}

h3 { margin: 0; color: var(--cream); font-size: 1.05rem; white-space: nowrap }
ol, ul { margin: 0; padding: 0; list-style: none }

.film { display: grid; grid-area: film; align-content: center; gap: 0.6rem }
.score { color: var(--gold); font-weight: 700; white-space: nowrap }
.film ol { display: grid; grid-template-columns: repeat(3, 1fr); gap: 0.5rem }

.film li {
  position: relative;
  display: grid;
  place-items: center;
  aspect-ratio: 1;
  border: 2px dashed #fff6e044;
  border-radius: 4px;
  color: #fff6e066;
}

.film .exposed { border: 3px solid white; background: white }
.exposed :global(canvas) { animation: develop 1.8s ease-out }

.exposed span {
  position: absolute;
  right: 0;
  bottom: -1px;
  padding-left: 0.25rem;
  border-top-left-radius: 4px;
  background: white;
  color: var(--ink);
  font-size: min(0.8rem, 4vw);
  font-weight: 700;
}

@keyframes develop { from { filter: sepia(1) brightness(0.2) blur(2px) } }

.gauge { display: flex; gap: 3px }
.gauge span { width: 0.5rem; height: 1.1rem; border-radius: 2px; background: #fff6e022 }
.gauge .full { background: #5fd0b8 }

.notebook { display: grid; gap: 0.3rem; font-size: 0.9rem }

.notebook li {
  display: flex;
  align-items: baseline;
  justify-content: space-between;
  padding: 0.25rem 0.6rem;
  border-left: 0.45rem solid;
  border-radius: 4px;
  background: #fff6e012;
}

.notebook strong { color: var(--gold) }
.notebook small { color: #fff6e0a0 }

.odometer {
  display: flex;
  flex: 0 1 34rem;
  align-items: center;
  gap: 0.6rem;
  padding: 0.35rem 1.1rem 0.35rem 0.9rem;
  border-radius: 1rem;
  background: #33222bcc;
  color: var(--cream);
}

.mile { width: 6.4em; font-size: 0.9rem; font-weight: 700; white-space: nowrap }
.track { position: relative; flex: 1; height: 2px; background: #fff6e055 }
.marker, .you { position: absolute; top: 50%; border-radius: 50%; translate: -50% -50% }
.marker { width: 6px; height: 6px; background: var(--cream) }
.marker.passed { background: #8d7d7c }
.marker.stopped { background: #5fd0b8 }
.marker.photographed { width: 10px; height: 10px; background: var(--gold) }
.you { width: 16px; height: 16px; border: 2px solid white }

/* The stacked layout (see style.css), which must agree with drive.css. */
@media (max-width: max(900px, 56.25em)), (max-height: max(520px, 32.5em)) {
  .film { gap: 0.3rem }
  .film ol { grid-template-columns: repeat(6, 1fr); gap: 0.35rem }

  .notebook {
    grid-template-columns: repeat(5, 1fr);
    font-size: min(0.66rem, 4vw);
    line-height: 1.2;
    text-align: center;
  }

  .notebook li {
    display: grid;
    justify-content: center;
    align-content: space-between;
    padding: 0.2rem 0.1rem;
    border-left: 0;
    border-top: 0.25rem solid;
  }

  .notebook small { font-size: inherit }
}

/* The phone layout (see style.css), which must agree with drive.css and exit_card.css. */
@media (max-width: max(560px, 35em)), (max-height: max(520px, 32.5em)) {
  .odometer {
    flex-direction: column;
    align-items: stretch;
    gap: 0.25rem;
    padding: 0.1rem min(1rem, 5vw) 0.65rem;
  }

  .mile { width: auto; font-size: min(0.75rem, 3.75vw); text-align: center; white-space: normal }
  .track { flex: none }
}

@media (prefers-reduced-motion: reduce) { .exposed :global(canvas) { animation: none } }
