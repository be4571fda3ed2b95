.controls { display: flex; flex-direction: column; gap: 0.6rem }

hgroup { display: flex; flex-wrap: wrap; align-items: baseline; justify-content: space-between }
hgroup p { margin: 0; color: var(--muted-foreground) }
h2 { margin: 0; font-size: 2rem }

/* This has room for the longest prompt, so that the buttons stay put from phase to phase. */
.prompt { min-height: 4.9rem; margin: 0; font-size: 1rem; line-height: 1.5 }

.refusal { margin: 0 0 0.4rem; font-size: 0.92rem }

.options { display: grid; gap: 0.6rem }
.options .pair { flex-wrap: wrap }
.choice { display: grid; gap: 0.2rem }
.choice > span { font-size: 0.8rem }
.choice button { flex: 1; padding-inline: 0.3rem }

.hands button {
  min-width: 0;
  padding: 0 0.25rem;
  font-size: 0.95rem;
  line-height: 1.1;
  white-space: normal;

  /* Two thumbs at once aren't a pinch. */
  touch-action: none;
}
