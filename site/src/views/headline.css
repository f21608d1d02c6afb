.headline {
  display: flex;
  flex-wrap: wrap;
  align-items: center;
  justify-content: space-between;
  gap: 1.25rem 2.5rem;
  padding: 1.4rem 1.75rem;
  border-radius: 14px;
  background: linear-gradient(115deg, #0b3433, #11524d);
  color: #f2faf8;
}

h2 { margin: 0 0 0.8rem; color: inherit; font-size: clamp(1.6rem, 3vw, 2.5rem); line-height: 1.1; letter-spacing: -0.02em }
strong { color: #ffc861; font-weight: inherit }
strong.extra { color: #ffb0a8 }

dl { display: flex; flex-wrap: wrap; gap: 0.5rem 2rem; margin: 0 }
dt, small { color: #b4d6d1; font-size: 0.8rem; font-weight: 400 }
dd { margin: 0; font-size: 1.15rem; font-weight: 600 }

/* This keeps its room when nothing is selected, so that the charts don't jump during a drag. */
.comparison { min-height: 1lh; margin-top: 0.7rem }
.comparison p { margin: 0 }

.pickers { display: grid; flex: 0 1 29rem; gap: 0.8rem }
.picker { display: grid; gap: 0.45rem }
.picker.inline { grid-template-columns: repeat(auto-fit, minmax(14rem, 1fr)); align-items: center }
.picker p { margin: 0; font-weight: 600 }

.options { display: grid; grid-auto-columns: 1fr; grid-auto-flow: column; gap: 3px; padding: 3px; border-radius: 10px; background: #0004 }
.options button { display: grid; justify-content: stretch; gap: 0; padding: 0.45rem 0; border-radius: 8px; color: inherit; text-align: center; white-space: nowrap }
.options button:hover { background: #fff2 }
.options button:focus-visible { outline-color: #ffc861 }
.options button[aria-pressed="true"] { background: #f2faf8; color: #0b3433 }
.options button[aria-pressed="true"] small { color: inherit }

@media (max-width: 40rem) {
  .headline { padding: 1.1rem 0.9rem }
  .comparison { min-height: 2lh }
  .options b, .options small { font-size: 0.72rem }
}

@media (forced-colors: active) {
  .options button[aria-pressed="true"] { background: Highlight; color: HighlightText }
  .options button:focus-visible { outline-color: CanvasText }
}
