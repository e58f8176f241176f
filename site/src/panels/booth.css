/* The footer is laid out by the booth's padding, so that's set here and not left to the look. */
.booth { --booth-padding: 1.5rem; padding: var(--booth-padding) }

.held { display: flex; align-items: center; gap: 0.75rem }
.held button { flex: none }
[role="status"] p { margin-top: 0.5rem }
.copied, .by-hand { color: var(--brass) }
.by-hand { display: block; overflow-wrap: anywhere; user-select: all }

/* The footer takes in the booth's padding, so that it can cover the rest right to the edge. */
footer {
  flex-wrap: wrap;
  margin-bottom: calc(-1 * var(--booth-padding));
  padding-bottom: var(--booth-padding);
  background: var(--booth);
}

/* Very large text is held to what fits beside the buttons. */
footer p { flex: 100%; max-width: none; font-size: min(1em, 6dvh, 6vw) }

/* A key can press Climb on however the booth is scrolled, so its warnings then stay in sight. It
   holds still under a pointer that's pressing it. */
footer:has(p):has(.primary:focus-visible, .primary:focus:not(:active)) {
  position: sticky;
  bottom: calc(-1 * var(--booth-padding));
}
