/* It floats in the sky, so that the picture doesn't jump as it comes and goes. */
.buses {
  position: absolute;
  left: 50%;
  translate: -50%;
  display: flex;
  border-radius: 1.4rem;
  background: #0d2119d9;
}

.choice {
  display: grid;
  place-content: center;
  justify-items: center;
  gap: 0;
  width: 5.75rem;
  height: 2.75rem;
  padding: 0;
  border-radius: inherit;
  color: var(--cream);
  line-height: 1.2;
  white-space: nowrap;
}

.choice:hover { background: var(--soil) }
.choice[aria-pressed="true"] { background: #1f4534; box-shadow: inset 0 0 0 2px var(--shoot) }

b { font-size: 0.8rem; font-weight: 700 }
small { color: var(--sage); font-size: 0.75rem }

/* A narrow screen has room for it under the title. A touch screen's buttons are wider. */
@media (max-width: 1240px) and (min-height: 521px), (max-width: 1360px) and (min-height: 521px) and (pointer: coarse) {
  .buses { top: calc(100% - 0.6rem) }
}

/* A phone on its side has room behind the bus. */
@media (max-height: 520px) {
  .buses { inset: 3.4rem 1.25rem auto auto; translate: none; flex-direction: column; border-radius: 1rem }
  .choice { display: flex; align-items: center; justify-content: space-between; width: 8.5rem; height: 2.1rem; padding: 0 0.6rem }
}
