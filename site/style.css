@import "stet/look";

@palette { color: #f3c552 }

:root {
  --night: #150f26;
  --booth: #221939;
  --raised: #30244e;
  --edge: #473868;
  --cream: #fbedd3;
  --faded: #bbaed3;
  --brass: #f3c552;
  --iron: #98a2b6;
  --background: var(--night);
  --foreground: var(--cream);
  --card: var(--booth);
  --popover: var(--booth);
  --muted: var(--raised);
  --muted-foreground: var(--faded);
  --secondary: var(--raised);
  --accent: var(--raised);
  --border: var(--edge);
  --radius: 12px;
  --font-heading: "Rockwell", "Bookman Old Style", Georgia, "DejaVu Serif", serif;
}

.rider-you { --rider: #62d6ec; --skin: #d99c6c }
.rider-mabel { --rider: #ff93ac; --skin: #f8d6bd }
.rider-otto { --rider: #93d977; --skin: #f4bf9b }
.rider-vesper { --rider: #b996ff; --skin: #b97a52 }

h1, h2, h3, p { margin: 0 }

.fair { max-width: 84rem; margin-inline: auto; padding: 0 1rem 1rem }

.midway { display: grid; grid-template-columns: minmax(0, 1fr) 21rem; gap: 0.6rem }
.ride, .sideshow { display: flex; flex-direction: column; gap: 0.6rem }

.panel { padding: 0.7rem 0.85rem; border: 1px solid var(--edge); border-radius: var(--radius); background: var(--booth) }
:where(.panel) h2 { font-size: 0.95rem }

.toy { display: block; min-width: 0; width: var(--toy); height: var(--toy) }

/* A toast goes over the stage, where it can't cover a move's button. */
.toasts { --toasts-inset: 4rem 1rem auto auto }

/* The stage takes whatever height the chute and the buttons leave. */
.stage {
  position: relative;
  height: clamp(15rem, 100dvh - 24.5rem, 36rem);
  max-height: 66vw;
  container-type: size;
  overflow: hidden;
  border-radius: var(--radius);
  background: #15123a;
}

@media (width < 64rem) {
  .fair { padding-inline: 0.5rem }
  .midway { grid-template-columns: minmax(0, 1fr) }
}

@media (prefers-reduced-motion: reduce) {
  *, ::before, ::after { animation: none !important; transition: none !important }
}
