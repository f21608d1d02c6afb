/* The margin is one of the slider's thumbs, which lines the two up. */
#histogram {
  position: relative;
  display: grid;
  flex: 1;
  grid-auto-flow: column;
  grid-auto-columns: minmax(0, 1fr);
  min-height: 13rem;
  margin-inline: 16px;
  outline: none;
  cursor: crosshair;
  touch-action: pan-y;
  user-select: none;
}

.band { display: grid; grid-template-rows: 1fr 2.1rem; padding-top: 2.6rem; text-align: center }
.band.brushed { background: var(--selected); box-shadow: inset 0 -2px var(--used) }
.band.left-out .plot { opacity: 0.35 }
.band small { padding-top: 0.25rem; border-top: 1px solid var(--border); color: var(--muted-foreground); font-size: min(0.62rem, 2.3vw); line-height: 1.15 }

.plot { position: relative }
.plot i { position: absolute; inset: auto 2px 0; border-radius: 3px 3px 0 0; background: var(--tone); font-style: normal; transition: height 0.2s; print-color-adjust: exact }
.plot span { position: absolute; inset: auto -4px 100%; font-size: 0.72rem }

.period-line { position: absolute; inset-block: 0 2.1rem; border-left: 1px dashed var(--muted-foreground) }
.period-line span { position: absolute; font-size: 0.78rem; font-weight: 600; white-space: nowrap }
.period-line .used { right: 0.5rem; color: var(--primary-text) }
.period-line .idle { left: 0.5rem; color: var(--warning) }

.slider { width: 100% }

@media (forced-colors: active) {
  .plot i { forced-color-adjust: none }
  .plot span { color: CanvasText }

  /* A bar outside the brush is hatched, and a brushed band has its label lit and a line over it. */
  .band.left-out .plot { opacity: 1 }
  .band.left-out i { background: repeating-linear-gradient(45deg, var(--tone) 0 2px, Canvas 2px 5px) }
  .band.brushed { forced-color-adjust: none; background: none; box-shadow: 0 -3px Highlight }
  .band.brushed small { background: Highlight; color: HighlightText }

  /* The browser's own sliders would each fill their left side, which isn't what's brushed. */
  .slider :global(input) { forced-color-adjust: none; appearance: none; outline-color: Highlight }
  .slider :global(input)::-webkit-slider-runnable-track { height: 2px; background: CanvasText }
  .slider :global(input)::-webkit-slider-thumb { appearance: none; width: 16px; height: 16px; margin-top: -7px; border: 2px solid CanvasText; border-radius: 50% }
}
