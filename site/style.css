@import "stet/look";

@palette { color: #0f766e; gray: warm }

:root {
  --font-size: 14px;
  --paper: light-dark(#f5f3ee, #131413);
  --used: light-dark(#17877d, #3fb8aa);
  --idle: light-dark(#e39a1c, #f0b34a);
  --switch: light-dark(#6672d6, #929cf5);
  --unlicensed: light-dark(#c9372f, #f4776d);
  --unknown: light-dark(#8d8a83, #8f8d88);
}

html, body { background: var(--paper); font-variant-numeric: tabular-nums }

.dashboard { max-width: 92rem; margin-inline: auto; padding: 0 clamp(0.6rem, 2vw, 1.75rem) 2.5rem }
.dashboard > main { display: grid; grid-template-columns: minmax(0, 1fr); gap: 0.9rem }

.masthead { display: flex; flex-wrap: wrap; align-items: center; gap: 0.7rem; padding-block: 0.9rem }
.masthead hgroup { flex: 1 1 17rem }
.masthead h1 { margin: 0; font-size: 1.15rem }
.masthead p { margin: 0; font-size: 0.8rem }
