.verdict { display: inline-flex; align-items: center; gap: 0.4rem }

.installed { display: inline-flex; gap: 2px; vertical-align: middle; print-color-adjust: exact }
.installed > span { display: grid; place-items: center; width: 22px; height: 22px; border-radius: 5px }
.installed :global(svg) { width: 14px; height: 14px }
.installed .used { background: var(--used); color: var(--card) }
.installed .idle { background: color-mix(in srgb, var(--idle) 24%, transparent); color: var(--warning) }
.installed .unknown { box-shadow: inset 0 0 0 1px var(--unknown); color: var(--unknown) }

@media (forced-colors: active) {
  .installed > span { forced-color-adjust: none }
  .installed .used { color: Canvas }
  .installed .idle { box-shadow: inset 0 -3px var(--idle); color: CanvasText }
}
