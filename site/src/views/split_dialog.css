form { max-width: none; }
.parts { display: grid; gap: 1.1rem; max-height: 58dvh; padding: 3px; overflow: auto; }

.part {
  display: grid;
  gap: 0.35rem;
  padding-inline-start: 0.9rem;
  border-inline-start: 3px solid var(--tint);
}

.part label { margin: 0; }
.name { max-width: 18rem; font-weight: 600; }
