.drive { display: grid; grid-template-rows: minmax(15rem, 1fr) auto; min-height: 100dvh }
.stage { position: relative; overflow: hidden }

.dashboard {
  display: grid;
  grid-template-columns: minmax(0, 17rem) minmax(0, 38rem) minmax(0, 17rem);
  justify-content: center;
  gap: 1rem 1.5rem;
  padding: 1rem;
  border-top: 6px solid #1f9a98;
  background: var(--ink);
  color: var(--cream);
}

.exit-card {
  display: grid;
  grid-area: 1 / 2;
  grid-template-rows: 1fr auto;
  gap: 0.6rem;
  padding: 0.8rem 1rem;
  border-radius: 0.8rem;
  background: var(--cream);
  color: var(--ink);
}

/* Its height never changes, so the road and the buttons stay still. */
.news { display: grid; align-content: space-around; gap: 0.4rem; height: 8.2rem }
.aside { margin: 0; font: italic 1.2rem var(--font-heading); text-align: center }
