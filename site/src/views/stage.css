.stage {
  position: relative;
  flex: 1;
  min-height: 0;
  user-select: none;
  -webkit-user-select: none;
  -webkit-tap-highlight-color: transparent;
}

.stage.is-live { cursor: pointer; touch-action: none }

canvas { position: absolute; inset: 0; width: 100%; height: 100%; object-fit: contain }

.call {
  position: absolute;
  inset: 50% auto auto 50%;
  translate: -50% -50%;
  margin: 0;
  padding: 0.4em 0.9em;
  border-radius: 2em;
  background: #07061299;
  font: 2rem/1 var(--font-heading);
}

.count {
  top: 0.8em;
  padding: 0.25em 0;
  width: 1.5em;
  font-size: min(3.5rem, 9vmin);
  text-align: center;
}

.remark {
  position: absolute;
  inset: 0.5rem 0 auto;
  margin: 0;
  font: italic 1.7rem/1 var(--font-heading);
  text-align: center;
  animation: fade 1.1s ease-in forwards;
}

/* In a duet, each half of the stage belongs to a hand. */
.is-duet .hand-partner { right: 50% }
.is-duet .hand-outer { left: 50% }

.half {
  position: absolute;
  inset: 0;
  display: flex;
  align-items: center;
  align-content: end;
  flex-wrap: wrap;
  gap: 0.4rem;
  margin: 0;
  padding: 0.25rem 1rem;
  color: hsl(var(--petals) 100% 80%);
  font-size: 0.9rem;
}

.half.hand-partner { border-right: 1px dashed #ffffff24 }
.half.hand-outer { justify-content: end }
.is-live .half { background: linear-gradient(transparent 70%, hsl(var(--petals) 100% 60% / 0.1)) }

@keyframes fade { to { opacity: 0 } }

@media (width < 700px), (orientation: portrait) {
  .stage { flex: none; height: min(100vw, 60svh) }
}
