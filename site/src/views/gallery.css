nav {
  display: grid;
  grid-template-columns: repeat(4, minmax(0, 1fr));
  gap: 0.25rem;
  margin: 0 -0.4rem;
}

h3 {
  grid-column: 1 / -1;
  margin: 0.75rem 0.4rem 0.1rem;
  font: 400 1.3rem var(--font-heading);
}

button {
  display: grid;
  gap: 0;
  justify-items: center;
  padding: 0.2rem 0.1rem 0.3rem;
  border-radius: var(--radius);
  color: var(--muted-foreground);
  font-size: 0.78rem;
  line-height: 1.3;
}

button:hover { background: #ffffff0d }

button[aria-current="true"] {
  background: #ffffff12;
  color: var(--foreground);
  box-shadow: inset 0 0 0 1px #ffffff2b;
}

canvas { width: 100%; aspect-ratio: 1 }

@media (forced-colors: active) {
  canvas { border-radius: 0.4rem }

  /* Stet's look exempts the chosen tile from the theme, so it has to name the theme's colors. */
  button[aria-current="true"] { background: Highlight; color: HighlightText; box-shadow: none }
}
