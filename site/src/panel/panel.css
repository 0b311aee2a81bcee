.panel {
  display: grid;
  grid-template-columns: minmax(0, 1fr);
  align-content: start;
  justify-items: center;
  gap: 0.25rem;
  padding: 0.25rem 1rem 0.75rem;
  text-align: center;
}

h2 { margin: 0; font-size: clamp(1.15rem, 2.6vw, 1.75rem); font-weight: 700 }
p { margin: 0.25rem 0 0; color: var(--sage); font-size: 1rem; text-wrap: balance }
.prompt { display: inline-block; color: var(--cream) }

/* This keeps its height whatever is in it, so that the picture doesn't jump. */
.middle { display: grid; grid-template-columns: minmax(0, 1fr); place-items: center; align-content: center; gap: 0.5rem; width: 100%; min-height: 5.5rem }

.actions { display: flex; flex-wrap: wrap; align-items: center; justify-content: center; gap: 0.75rem }
.actions:empty { display: none }
.actions :global(button) { border-radius: 2rem }

.play {
  height: 3.25rem;
  padding-inline: 1.75rem;
  border: 0;
  background: var(--shoot);
  color: var(--soil);
  font-size: 1.1rem;
  font-weight: 700;
}

@media (max-width: 760px) and (min-height: 521px) {
  .caption { min-height: 6.25rem; align-content: center }
}

@media (max-height: 520px) {
  .panel { gap: 0; padding-bottom: 0 }
  p { margin: 0; font-size: 0.85rem }
}

/* On a phone that's on its side, this makes room for the line-up. */
@media (max-height: 520px) and (min-width: 461px) {
  .partying { display: flex; justify-content: center; min-height: 2.75rem }
  .partying .actions { flex: none }
}
