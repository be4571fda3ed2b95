/* Its height is fixed, so that nothing below it moves from one phase to the next. */
.controls { display: flex; flex-direction: column; gap: 0.6rem; min-height: 14rem }

hgroup { display: flex; flex-wrap: wrap; align-items: baseline; justify-content: space-between }
hgroup p { margin: 0; color: var(--muted-foreground) }
h2 { margin: 0; font-size: 2rem }

.advice { min-height: 4.6rem; margin: 0; font-size: 1rem; line-height: 1.5 }

.options { display: flex; align-items: center; justify-content: space-between }
