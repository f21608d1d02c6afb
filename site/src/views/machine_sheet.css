.machine { display: flex; flex-direction: column; gap: 1.4rem; width: min(38rem, 100vw); max-width: none }
.machine > * { margin: 0 }

header { display: flex; align-items: start; justify-content: space-between }
h3 { margin: 0 0 0.6rem; font-size: 1rem }
h3 small { font-weight: 400 }

.recommendation { padding: 0.9rem 1rem; border-radius: 10px; background: color-mix(in srgb, var(--tone) 14%, transparent) }
.recommendation p { margin: 0 0 0.7rem }
dl { display: grid; grid-template-columns: 1fr 1fr; gap: 1rem; margin: 0 }
dt { color: var(--muted-foreground); font-size: 0.8rem; font-weight: 400 }
dd { margin: 0; font-size: 1rem; font-weight: 600 }

#late-report { margin: 0 0 0.6rem }
#steps small { white-space: normal }
#steps .condition { color: var(--foreground); font-weight: 600 }
.date { flex: none; width: 6rem; color: var(--muted-foreground) }
