p { margin: 0 }
.verdict { display: flex; justify-content: space-between; font-size: 1.15rem }
.reason { color: var(--muted-foreground); font-size: 0.92rem }

.stars { color: #3a3556; letter-spacing: 0.1em }
.is-won { color: #ffd76e; text-shadow: 0 0 0.5em #ffb83288 }

/* High contrast gives every star the color of the text, so one that isn't won is hollow. */
@media (forced-colors: active) {
  .stars, .is-won { color: inherit; text-shadow: none }
  .stars > :not(.is-won) { position: relative; visibility: hidden }
  .stars > :not(.is-won)::before { content: "☆"; position: absolute; visibility: visible }
}
