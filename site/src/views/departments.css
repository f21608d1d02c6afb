.choice { grid-template-columns: 5.4rem 1fr 3.9rem }

.squares { display: flex; flex-wrap: wrap; gap: 2px }
.squares i { transition: background-color 0.2s, opacity 0.2s }
.squares .left-out { opacity: 0.13 }

.legend { justify-content: space-between; gap: 0; margin-inline: -0.35rem }
.legend button { display: grid; grid-template-columns: auto auto; align-items: center; gap: 0 0.3rem; padding: 0.25rem 0.35rem; border-radius: 6px; font: inherit }
.legend span { grid-column: 2; color: var(--foreground); font-weight: 600; text-align: start }
.legend button:hover { background: var(--secondary) }
.legend button[aria-pressed="true"] { background: var(--selected); box-shadow: inset 0 0 0 1px var(--used); color: var(--foreground) }

@media (forced-colors: active) {
  .squares .left-out { box-sizing: border-box; border: 2px solid Canvas; opacity: 1 }
  .legend button[aria-pressed="true"] { border-color: Highlight; background: Canvas; box-shadow: inset 0 0 0 2px Highlight }
  .legend button[aria-pressed="true"], .legend span { color: CanvasText }
}
