.chart { padding-top: 1.3rem; print-color-adjust: exact }
.stairs { position: relative; height: 12rem }
.zero { position: absolute; inset-inline: 0; border-top: 1px solid var(--input) }

.stair { position: absolute; inset-block: 0; container-type: inline-size }
.stair > * { position: absolute; left: 0; transition: bottom 0.2s, height 0.2s }
.stair i { background: var(--used) }
.stair .loss { background: var(--unlicensed) }
.total { right: 0; opacity: 0.2 }
.stair:hover .total { opacity: 0.35 }
.change { width: 9px }
b { padding: 0 0 2px 12px; font-size: 0.8rem; white-space: nowrap }

.months { position: relative; height: 1.4rem; color: var(--muted-foreground); font-size: min(0.76rem, 2.4vw) }
.months span { position: absolute; padding: 0.3rem 0 0 0.25em; border-left: 1px solid var(--border) }

/* A step that's too narrow for its figure leaves it to the table, unless it has the final total. */
@container (max-width: 4.1rem) {
  b { display: none }
  .stair:last-child b { display: block; inset-inline: auto 0 }
}

@media (forced-colors: active) {
  .stair i { forced-color-adjust: none }
  .stair .total { --tone: var(--used); border-top: 2px solid var(--tone); background: color-mix(in srgb, var(--tone) 30%, transparent) }
  .stair .total.loss { --tone: var(--unlicensed); border-top: none; border-bottom: 2px solid var(--tone) }
  .total, .stair:hover .total { opacity: 1 }
}
