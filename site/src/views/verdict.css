p { margin: 0 }
.verdict { display: flex; justify-content: space-between; font-size: 1.15rem }
.reason { color: var(--muted-foreground); font-size: 0.92rem }

.stars { color: #3a3556; letter-spacing: 0.1em }
.is-won { color: #ffd76e; text-shadow: 0 0 0.5em #ffb83288 }
