@import "stet/look";

@palette { color: #8f7bff; buttons: ink }

:root {
  /* A canvas can't use this, so paint/palette.stet has it too. */
  --night-sky: #06050f;
  --radius: 0.6rem;
  --font-heading: "Iowan Old Style", "Palatino Linotype", Palatino, Georgia, serif;
}

body { margin: 0; background: var(--night-sky) }
button { touch-action: manipulation }

/* views/tinted.stet sets these hues from the figure's palette. */
.loops { --hue: var(--loops) }
.petals { --hue: var(--petals) }
.partner { --hue: var(--partner-petals) }
b:is(.loops, .petals, .partner) { color: hsl(var(--hue) 100% 74%) }

/* Whatever belongs to the partner has its hues, and a diamond where the outer poi has a circle. */
.hand-partner { --loops: var(--partner-loops); --petals: var(--partner-petals) }
.emblem { flex: none; width: 0.85em; height: 0.85em; border: 2px solid; border-radius: 50% }
.hand-partner .emblem { border-radius: 1px; rotate: 45deg; scale: 0.9 }

.timing-exact { color: #9dffcf }
.timing-early, .timing-late { color: #ffe08a }
.timing-stray { color: #ff8585 }

.theater {
  display: grid;
  grid-template: "house header" auto "house wings" minmax(0, 1fr) / minmax(0, 1fr) 24rem;
  height: 100dvh;
  background: var(--night-sky);
}

.theater > header, .wings { border-left: 1px solid #ffffff12; background: #0c0a1a }

.theater > header {
  grid-area: header;
  display: flex;
  align-items: center;
  padding: 1rem 1rem 0.75rem 1.5rem;
}

h1 {
  margin: 0 auto 0 0;
  background: linear-gradient(90deg, hsl(var(--loops) 100% 76%), hsl(var(--petals) 100% 78%));
  background-clip: text;
  color: transparent;
  font-size: 1.3rem;
  font-weight: 400;
  letter-spacing: 0.05em;
  line-height: 1.6;
}

h2 { font-family: var(--font-heading); font-weight: 400 }

dialog { background: #0c0a1a }
dialog h2 { margin: 0; font-size: 1.7rem; outline: none }

.house {
  grid-area: house;
  display: flex;
  flex-direction: column;
  background: radial-gradient(closest-side, #130f2b, transparent);
}

.wings {
  grid-area: wings;
  display: grid;
  align-content: start;
  gap: 1rem;
  padding: 0.25rem 1.5rem 1rem;
  overflow-y: auto;
}

.grand {
  height: 3rem;
  border: 0;
  background: linear-gradient(100deg, hsl(var(--loops) 100% 72%), hsl(var(--petals) 100% 76%));
  box-shadow: 0 0 1.5rem hsl(var(--petals) 100% 60% / 0.22);
  color: #170c1e;
  font-size: 1.05rem;
  font-weight: 600;
}

.grand:hover { filter: brightness(1.08) }

.pair { display: flex; gap: 0.6rem }
.pair > * { flex: 1 }

@media (width < 700px), (orientation: portrait) {
  .theater { grid-template: "header" "house" "wings" / minmax(0, 1fr); height: auto }
  .theater > header, .wings { border: 0; background: none; padding-inline: 1rem }
  .theater > header { padding-block: 0.6rem 0 }
  .wings { width: min(100%, 36rem); margin-inline: auto; overflow: visible }
}

/* High contrast replaces every color but a canvas's own, and light only shows in the dark. So the
   stage, its timeline and every other picture keep their night sky. */
@media (forced-colors: active) {
  .house, canvas { forced-color-adjust: none; background: var(--night-sky) }
  .grand { border: 2px solid }
}
