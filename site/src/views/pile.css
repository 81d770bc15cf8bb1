.segmented { display: flex; width: 100%; overflow-x: auto; }
.segmented button { flex: auto; gap: 0.3rem; padding-inline: 0.4rem; font-size: 0.82rem; white-space: nowrap; }
.segmented .count { font-size: 0.78rem; }
#search { max-width: none; }
