.lines { container-type: inline-size }
.line { display: grid; grid-template-columns: 8.4rem 128px minmax(0, 1fr) 8.2rem 4.4rem; gap: 0.5rem }
.line:not(.chart-head) { align-items: center; min-height: 1.75rem; font-size: 0.82rem }

.legend { grid-column: span 2; min-height: 0 }
.current { --tone: light-dark(#b9b5ab, #6c6a65) }
.bars { display: grid; gap: 1px }
.track { height: 7px }

@container (max-width: 35rem) {
  .line { grid-template-columns: 8.4rem minmax(0, 1fr) 8.2rem 4.4rem }
  .includes { display: none }
}

@container (max-width: 26rem) {
  .line { grid-template-columns: 1fr auto 4.2rem; gap: 0.15rem 0.5rem; margin-bottom: 0.45rem }
  .bars { grid-area: 2 / 1 / 3 / -1 }
  .legend { grid-column: auto }
}

@media (forced-colors: active) {
  .current { --tone: light-dark(#767676, #9a9a9a) }
}
