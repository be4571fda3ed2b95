/* Its height is fixed, so that nothing below it moves from one phase to the next. */
.controls { display: flex; flex-direction: column; gap: 0.6rem; min-height: 14rem }

hgroup { display: flex; flex-wrap: wrap; align-items: baseline; justify-content: space-between }
hgroup p { margin: 0; color: var(--muted-foreground) }
h2 { margin: 0; font-size: 2rem }

.advice { min-height: 4.6rem; margin: 0; font-size: 1rem; line-height: 1.5 }
.advice b { color: hsl(var(--hue) 100% 74%) }

.tempo { display: flex; align-items: center; justify-content: space-between }
.tempo span { color: var(--muted-foreground) }
