/* It's a box of one line, which ends in "…" if it's too wide. There's room for two accents on a
   capital, and for a letter that overhangs. */
bdi {
  display: inline-block;
  max-width: var(--widest-name, 100%);
  padding-inline: 0.125em;
  overflow: clip;
  line-height: 1.6;
  text-overflow: ellipsis;
  white-space: pre;
}
