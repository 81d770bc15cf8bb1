h2 { color: var(--tint); overflow-wrap: anywhere; }
