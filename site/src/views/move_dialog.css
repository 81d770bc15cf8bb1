.finder { width: 100%; max-width: none; }
