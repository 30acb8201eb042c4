p {
  max-width: none;
  margin: 0;
  padding: 0.3rem 0.7rem;
  border-bottom: 1px solid #33222b44;
  background: var(--gold);
  font-size: clamp(0.8rem, 2vw, 0.95rem);
  font-weight: 700;
  line-height: 1.25;
  text-align: center;
}
