/* The height cuts through a row, which shows that there are more to scroll to. */
.scroller { flex: 1 1 26rem; min-height: 0; max-height: 28.1rem; margin-inline: -0.45rem; overflow-y: auto; scrollbar-width: thin; scroll-padding-top: 4rem }
.chart-head { position: sticky; top: 0; z-index: 1; padding-inline: 0.45rem; background: var(--card) }

.line { display: grid; grid-template-columns: 128px minmax(0, 1fr) minmax(0, 1.6fr) 3rem; gap: 0 0.9rem; width: 100% }
.choice { min-height: 1.75rem; line-height: 1.2 }
.count { display: grid; grid-template-columns: 1.3rem 1fr; align-items: center; gap: 0.4rem }

@media (max-width: 40rem) {
  .line { grid-template-columns: 128px 1fr 3rem }
  .choice .cover { grid-area: 2 / 1 / 3 / -1; color: var(--muted-foreground) }
  .chart-head .cover { display: none }
}
