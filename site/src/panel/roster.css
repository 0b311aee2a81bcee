.roster {
  display: grid;
  grid-template-columns: repeat(8, minmax(0, 1fr));
  width: min(72rem, 100%);
  margin: 0;
  padding: 0;
  list-style: none;
}

li { margin: 0; container-type: inline-size }

.member {
  display: grid;
  align-content: start;
  justify-content: stretch;
  justify-items: center;
  gap: 0;
  width: 100%;
  height: 100%;
  min-height: 4.75rem;
  padding: 0.2rem 2px;
  border: 0;
  border-radius: 12px;
  color: var(--cream);
  line-height: 1.3;
  white-space: normal;
}

.member[aria-pressed]:hover { background: #17352a }
.member[aria-pressed="true"] { background: #1f4534; box-shadow: inset 0 0 0 2px var(--shoot) }

svg { width: 2.6rem; height: 2.2rem }
.absent { filter: brightness(0) invert(1); opacity: 0.1 }

/* A name shrinks to stay on one line. Anything that still doesn't fit its column wraps. */
b { font-size: min(0.8rem, 13.5cqi); font-weight: 700 }
small { color: var(--sage); font-size: 0.75rem }

@media (max-width: 1100px) {
  small span { display: none }
}

@media (max-width: 760px) {
  .roster { grid-template-columns: repeat(4, minmax(0, 1fr)) }
}

/* A narrow phone can't spare the panel's margins. */
@media (max-width: 420px) {
  .roster { width: calc(100% + 1.5rem); margin-inline: -0.75rem }
}

/* A short screen has room for the line-up only when there's something to press in it. */
@media (max-height: 520px) {
  .roster:not(:has([aria-pressed])) { display: none }
}

@media (max-height: 520px) and (min-width: 461px) {
  .roster { grid-template-columns: repeat(8, minmax(0, 1fr)) }
}

@media (max-width: 760px) and (max-height: 520px) {
  .member { min-height: 3.5rem }
  b { display: none }
}
