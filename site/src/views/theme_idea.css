.strands {
  display: flex;
  flex-wrap: wrap;
  gap: 0.4rem 3px;
  margin: 0;
  padding: 0;
  list-style: none;
}

.strands li {
  flex-basis: 0;
  margin: 0;
  padding: 0.2rem 0.4rem 0 0;
  border-top: 6px solid var(--tint);
  color: var(--tint);
  font-size: 0.8rem;
  white-space: nowrap;
}

details { margin: 0; padding: 0; border: 0; }
summary { padding: 0; color: var(--muted-foreground); font-size: 0.82rem; font-weight: 400; }
.mention { margin-top: 0.6rem; }
.mention small { color: var(--tint); }
