.composer { width: min(54rem, 100vw - 1rem); max-width: none }

.desk { display: grid; grid-template-columns: repeat(2, minmax(0, 1fr)); gap: 0.75rem 2rem }
h2, footer { grid-column: 1 / -1 }

canvas {
  display: block;
  width: 100%;
  aspect-ratio: 1;
  border-radius: var(--radius);
  background: var(--night-sky);
  object-fit: contain;
}

/* This has room for the longest advice, so that the fields and buttons stay put. */
.proof p { min-height: 4.5em; margin: 0.6rem 0 0; color: #9dffcf }
.proof .is-flawed { color: #ff9d9d }

footer { display: flex; flex-wrap: wrap; align-items: center; gap: 0.6rem; margin: 0 }
footer .ghost { margin-left: auto }
footer .grand { padding-inline: 2rem }

@media (width < 700px) {
  .desk { grid-template-columns: minmax(0, 1fr) }
  canvas { height: 23svh }
  footer .grand { width: 100% }

  /* The figure stays in sight while its fields scroll. */
  .proof { position: sticky; top: -1.5rem; z-index: 1; background: #0c0a1a }
}
