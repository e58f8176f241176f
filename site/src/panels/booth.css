.held { display: flex; align-items: center; gap: 0.75rem }
.held button { flex: none }
[role="status"] p { margin-top: 0.5rem }
.copied, .by-hand { color: var(--brass) }
.by-hand { display: block; overflow-wrap: anywhere; user-select: all }
