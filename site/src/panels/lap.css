.lap-sign { --portrait: 1.7em; position: absolute; top: 0.6em; left: 0.9em; font-size: clamp(0.65rem, 2vw, 0.95rem) }
strong { margin-inline-end: 0.3em; color: var(--brass); font-family: var(--font-heading) }
.order { display: flex; gap: 0.25em; margin-top: 0.2em }
.done { opacity: 0.3 }
.which-ride { left: auto; right: 0.9em }
.which-ride strong { margin-inline: 0.3em 0 }
