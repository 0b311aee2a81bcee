.roster {
  display: grid;
  grid-template-columns: repeat(8, minmax(0, 1fr));
  width: min(72rem, 100%);
  margin: 0;
  padding: 0;
  list-style: none;
}

li { margin: 0 }

.member {
  display: grid;
  align-content: start;
  justify-content: stretch;
  justify-items: center;
  gap: 0;
  width: 100%;
  height: 4.75rem;
  padding: 0.2rem 0;
  border-radius: 12px;
  color: var(--cream);
  line-height: 1.3;
  white-space: nowrap;
}

.member[aria-pressed]:hover { background: #17352a }
.member[aria-pressed="true"] { background: #1f4534; box-shadow: inset 0 0 0 2px var(--shoot) }

svg { width: 2.6rem; height: 2.2rem }
.absent { filter: brightness(0) invert(1); opacity: 0.1 }
b { font-size: 0.8rem; font-weight: 700 }
small { color: var(--sage); font-size: 0.75rem }

@media (max-width: 1100px) {
  small span { display: none }
}

@media (max-width: 760px) {
  .roster { grid-template-columns: repeat(4, minmax(0, 1fr)) }
}

/* A phone on its side has room for the line-up only when there's something to press in it. */
@media (max-height: 520px) {
  .roster { grid-template-columns: repeat(8, minmax(0, 1fr)) }
  .roster:not(:has([aria-pressed])) { display: none }
}

@media (max-width: 760px) and (max-height: 520px) {
  .member { height: 3.5rem }
  b { display: none }
}
