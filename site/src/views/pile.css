.segmented { display: flex; flex-wrap: wrap; width: 100%; }

.segmented button {
  flex: auto;
  gap: 0.3rem;
  padding-inline: 0.3rem;
  font-size: 0.82rem;
  white-space: nowrap;
}

.segmented .count { font-size: 0.78rem; }
#search { max-width: none; }
