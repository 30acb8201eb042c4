/* It has a row of its own above the road, so it covers nothing. */
.mirror { container-type: inline-size; padding: 0.25rem }

ul {
  display: flex;
  flex-wrap: wrap;
  justify-content: center;
  gap: 0.2rem 0.3rem;
  width: fit-content;
  max-height: min(7.2rem, 24dvh);
  margin: 0 auto;
  padding: 0.15rem 0.5rem;
  overflow-y: auto;
  border: 2px solid #8d7d7c;
  border-radius: 1.1rem;
  background: linear-gradient(115deg, #cfe6ea, #f2fafb 40%, #cfe6ea 70%);
  font-size: 0.8rem;
  line-height: 1.25;
  list-style: none;
}

/* The width is fixed, so that nothing moves as the words change. */
li {
  display: grid;
  grid-template-columns: auto minmax(0, 1fr);
  gap: 0 0.4rem;
  width: 15rem;
  margin: 0;
}

svg { grid-row: span 2; align-self: center; width: 2.1rem; height: 1.5rem }
.who { overflow: hidden; overflow-wrap: anywhere }
.who :global(bdi) { font-weight: 700; line-height: inherit }

/* Where three don't fit side by side, each driver gets one line, or two with a long name. */
@container (max-width: 47rem) {
  ul {
    gap: 0;
    width: min(30rem, 100%);
    max-height: min(9.6rem, 24dvh);
    padding-inline: 0.3rem;
    border-radius: 0.7rem;
    font-size: clamp(0.62rem, 3.2cqw, 0.8rem);
    line-height: 1rem;
  }

  li {
    --widest-name: min(16em, 55cqw);
    grid-template-columns: auto minmax(min-content, 1fr) auto;
    gap: 0.2rem;
    width: 100%;
  }

  svg { grid-row: auto; width: 1.1rem; height: 0.8rem }
}

/* With a large font on a phone, each driver's tally goes back under their name. */
@container (max-width: 18rem) {
  li { --widest-name: 100%; grid-template-columns: auto minmax(0, 1fr); row-gap: 0 }
  svg { grid-row: span 2 }
}
