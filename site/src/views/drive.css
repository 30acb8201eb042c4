.drive { display: grid; grid-template: auto minmax(14rem, 1fr) auto / minmax(0, 1fr) }
.stage { position: relative; overflow: hidden }

.dashboard {
  display: grid;
  grid-template: "film card glovebox" / minmax(11rem, 16rem) minmax(27rem, 38rem) minmax(14rem, 16rem);
  justify-content: center;
  gap: 1rem clamp(0.7rem, 1.5vw, 1.5rem);
  padding: 1rem;
  border-top: 6px solid var(--teal);
  background: var(--ink);
  color: var(--cream);
}

.exit-card {
  display: grid;
  grid-area: card;
  grid-template-rows: 1fr auto;
  gap: 0.6rem;
  padding: 0.8rem 1rem;
  border-radius: 0.8rem;
  background: var(--cream);
  color: var(--ink);
}

/* It has room for the longest news, so the road and the buttons stay still. */
.news { display: grid; align-content: space-around; gap: 0.4rem; min-height: 8.2rem }
.aside { margin: 0; font: italic 1.2rem var(--font-heading); text-align: center }

.glovebox { display: grid; grid-area: glovebox; align-content: center; gap: 0.6rem }

.visor {
  position: absolute;
  inset: 0.7rem 0.7rem auto;
  display: flex;
  align-items: center;
  justify-content: center;
  gap: 0.4rem;
}

.warning-light {
  position: absolute;
  inset: auto 0.5rem 0;
  width: fit-content;
  margin: 0 auto;
  padding: 0.15rem 0.9rem;
  border-radius: 0.6rem 0.6rem 0 0;
  background: var(--gold);
  font-size: 0.85rem;
  font-weight: 700;
  text-align: center;
}

.flash {
  position: absolute;
  inset: 0;
  background: white;
  opacity: 0;
  animation: flash 0.7s ease-out;
}

@keyframes flash { from { opacity: 1 } }

/* The stacked layout (see style.css), which must agree with instruments.css. */
@media (max-width: max(900px, 56.25em)), (max-height: max(520px, 32.5em)) {
  .dashboard {
    grid-template: "card card" "film glovebox" / 1fr 1fr;
    gap: 0.6rem 1rem;
    padding: 0.6rem;
  }

  .glovebox { gap: 0.3rem }
}

/* The phone layout (see style.css), which must agree with exit_card.css and instruments.css. */
@media (max-width: max(560px, 35em)), (max-height: max(520px, 32.5em)) {
  .dashboard {
    grid-template: "card" "film" "glovebox" / minmax(0, 1fr);
    padding: min(0.6rem, 3vw);
  }

  .exit-card { padding: 0.6rem min(0.7rem, 3.5vw) }
  .news { min-height: 7.8rem }
  .warning-light { padding-inline: 0.5rem; font-size: 0.7rem }
  .aside { font-size: 1.05rem }
}

/* The sideways layout (see style.css). A phone on its side has the dashboard beside the road. */
@media (max-height: max(520px, 32.5em)) and (min-width: max(600px, 37.5em)) {
  .drive { grid-template: auto 1fr / minmax(0, 1fr) 23rem }

  .dashboard {
    grid-area: 1 / 2 / span 2;
    gap: 0.3rem;
    padding: 0.4rem;
    border-top: 0;
    border-left: 6px solid var(--teal);
  }
}

@media (prefers-reduced-motion: reduce) { .flash { animation: none } }
