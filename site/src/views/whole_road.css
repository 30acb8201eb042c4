section {
  display: grid;
  grid-template-columns: minmax(0, 1fr);
  gap: 0.6rem;
  padding-top: 1.2rem;
  border-top: 2px dashed #33222b33;
}

h2 { margin: 0; font-size: 1.6rem }
.chart { width: 100% }

ul {
  display: flex;
  flex-wrap: wrap;
  gap: 0.3rem 1.3rem;
  margin: 0;
  padding: 0;
  font-size: 0.9rem;
  list-style: none;
}

li { display: flex; align-items: center; gap: 0.4rem; margin: 0 }
.legend { justify-content: center; color: var(--faded-ink) }

.swatch { width: 1rem; height: 1rem }
.padding { background: #e9d9bd }
.standard { height: 2px; background: var(--ink) }
.photo { border: 2px solid var(--ink); border-radius: 50%; background: var(--gold) }
.stop { width: 0.6rem; height: 0.6rem; border-radius: 50%; background: var(--teal) }

/* A friend's column is headed by their name, whose accents could pile up over the rows. */
details :global(th:not(:has(button))) { overflow: clip }
