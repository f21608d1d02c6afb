ul { display: grid; gap: 0.3rem; margin: 0; padding: 0; font-size: 0.85rem }
li { display: grid; grid-template-columns: 1rem 3.8rem minmax(0, 1fr) 5.4rem; align-items: center; gap: 0.5rem; margin: 0 }

svg { width: 100%; height: 26px; border-radius: 4px; background: var(--secondary) }
.shade { fill: var(--tone, var(--used)); opacity: 0.18 }
.tick { fill: var(--tone); stroke: var(--tone); stroke-width: 0.7px; vector-effect: non-scaling-stroke }

.axis { justify-content: space-between; margin-inline: 5.8rem 5.9rem }

@media (forced-colors: active) {
  li > svg { background: none; outline: 1px solid CanvasText }
  .shade { opacity: 1; fill-opacity: 0.18; stroke: CanvasText; stroke-width: 2px; vector-effect: non-scaling-stroke }
  .tick { stroke-width: 1.2px }
}
