#pad { width: 100%; height: 7rem; font-size: 1.1rem }
#pad:active { background: var(--shoot); color: var(--soil) }
