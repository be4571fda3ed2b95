.fields {
  display: grid;
  grid-template-columns: repeat(2, minmax(0, 1fr));
  align-content: start;
  gap: 1rem 1.25rem;
}

.fields > * { margin: 0 }
.amount { float: right; color: var(--muted-foreground) }
input, select { width: 100% }

.phrase { grid-column: 1 / -1; display: flex; flex-wrap: wrap; gap: 3px }
.phrase p { width: 100%; margin: 0 0 0.3rem }

.phrase button {
  display: grid;
  flex: 1;
  place-content: center;
  min-width: 0;
  height: 2.75rem;
  padding: 0;
  border-radius: 0.4rem;
  background: hsl(var(--hue) 90% 60% / 0.16);
  color: hsl(var(--hue) 100% 72%);
}

.phrase button:hover { background: hsl(var(--hue) 90% 60% / 0.3) }

/* A ring and a petal, so that the two don't differ by color alone. */
.phrase button::before {
  content: "";
  width: 14px;
  height: 14px;
  border: 2px solid;
  border-radius: 50%;
}

.phrase button.petals::before {
  border-radius: 100% 0;
  background: currentColor;
  rotate: -45deg;
  scale: 1.2;
}

@media (width < 700px) {
  .fields { row-gap: 0.5rem }
  .phrase p { margin: 0 }
  .phrase button { height: 2.5rem }
}
