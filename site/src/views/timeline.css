.timeline {
  position: relative;
  display: flex;
  width: min(100% - 2rem, 44rem);
  margin: 1rem auto 1.75rem;
}

.beat {
  flex: 1;
  height: 5px;
  margin: 0 1px;
  border-radius: 3px;
  background: hsl(var(--hue) 90% 62% / 0.6);
}

.ring, .press, .playhead { position: absolute; top: 50%; translate: -50% -50%; border-radius: 50% }
.ring { width: 16px; height: 16px; border: 2px solid #fff; background: var(--night-sky) }
.playhead { width: 10px; height: 10px; background: #fff; box-shadow: 0 0 10px 3px #fff8 }

.press {
  top: 20px;
  width: 11px;
  height: 9px;
  border-radius: 0;
  background: currentColor;
  clip-path: polygon(50% 0, 100% 100%, 0 100%);
}

.hand-partner { margin-top: 0.5rem }
.hand-partner :is(.ring, .playhead) { border-radius: 1px; rotate: 45deg; scale: 0.85 }

@media (forced-colors: active) {
  .beat { background: hsl(var(--hue) 90% 62%) }
  .playhead { box-shadow: 0 0 0 2px var(--night-sky) }
}
