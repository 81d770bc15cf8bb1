ul { display: flex; flex-wrap: wrap; gap: 0.3rem; margin: 0; padding: 0; list-style: none; }
li { margin: 0; }
form { display: flex; flex-direction: row; gap: 0.5rem; margin-top: 0.75rem; }
form input { flex: 1; min-width: 0; }
.muted { margin: 0; font-size: 0.9rem; }
.hint { margin-top: 1.5rem; }
