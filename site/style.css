@import "stet/look";

@palette { color: #a9d94a }

:root {
  --font-heading: "Cooper Black", "Iowan Old Style", Georgia, "DejaVu Serif", serif;
  --radius: 14px;
  --soil: #0d2119;
  --cream: #fff4d6;
  --sage: #b5cdb0;
  --shoot: #b9ea5c;
  --amber: #ffc233;
  --coral: #ff8a70;
  --ink: #26202b;
  background: var(--soil);
}

body { margin: 0 }

main {
  position: relative;
  display: grid;
  grid-template: minmax(9.75rem, 1fr) auto / minmax(0, 1fr);
  min-height: 100dvh;
  background: var(--soil);
  color: var(--cream);
  outline: none;
  touch-action: manipulation;
  -webkit-user-select: none;
  user-select: none;
  -webkit-tap-highlight-color: transparent;
}

main > header {
  position: absolute;
  inset: 0 0 auto;
  z-index: 1;
  display: flex;
  align-items: start;
  justify-content: space-between;
  gap: 1rem;
  padding: 1rem 1.25rem;
}

h1 {
  margin: 0;
  color: var(--shoot);
  font-size: clamp(1.3rem, min(3vw, 5vh), 2.4rem);
  font-weight: 700;
  line-height: 1.1;
  text-shadow: 0 2px 10px #0d211999;
}

h1 span { display: inline-block; color: var(--cream) }

.controls { display: flex; gap: 0.4rem }
.controls button { border: 0; border-radius: 2rem; background: #0d2119b3; color: var(--cream) }
.controls button:hover { background: var(--soil) }
.controls button[aria-checked="true"] { background: var(--shoot); color: var(--soil) }

@media (max-width: 760px) {
  /* Only the icons show, but a screen reader still has the words. */
  .controls span { position: absolute; width: 1px; overflow: hidden; clip-path: inset(50%) }
}

/* This leaves room for four buttons, at a finger's size, beside a title of two lines. */
@media (max-width: 420px) {
  main > header { gap: 0.25rem; padding-inline: 0.5rem }
  h1 { font-size: 4.7vw }
  .controls { gap: 0.125rem }
}

/* A touch screen's buttons are taller, and on its side the choice of buses is just under them. */
@media (max-height: 520px) and (pointer: coarse) {
  main > header { padding-top: 0.5rem }
}

@media (prefers-reduced-motion: reduce) {
  main * { animation: none !important; transition: none !important }
}
