@import "stet/look";

@palette { color: #0f766e; gray: warm }

:root {
  --font-size: 14px;
  --background: var(--card);
  --paper: light-dark(#f5f3ee, #131413);
  --used: light-dark(#17877d, #3fb8aa);
  --idle: light-dark(#e39a1c, #f0b34a);
  --switch: light-dark(#6672d6, #929cf5);
  --unlicensed: light-dark(#c9372f, #f4776d);
  --unknown: light-dark(#8d8a83, #8f8d88);
}

html, body { background: var(--paper); font-variant-numeric: tabular-nums }

/* The focus has to scroll clear of the selection bar. */
html { scroll-padding-top: 3.5rem }

.dashboard { max-width: 92rem; margin-inline: auto; padding: 0 clamp(0.6rem, 2vw, 1.75rem) 2.5rem }
.dashboard > main { display: grid; grid-template-columns: minmax(0, 1fr); gap: 0.9rem }

.masthead { display: flex; flex-wrap: wrap; align-items: center; gap: 0.7rem; padding-block: 0.9rem }
.masthead hgroup { flex: 1 1 17rem }
.masthead h1 { margin: 0; font-size: 1.15rem }
.masthead p { margin: 0; font-size: 0.8rem }

.rules { display: grid; grid-template-columns: repeat(auto-fit, minmax(12.5rem, 1fr)); gap: 0.8rem 2.5rem; padding: 1.4rem 1.15rem 0; font-size: 0.82rem }
.rules p { margin: 0; color: var(--muted-foreground) }
.rules b { display: block; color: var(--foreground) }

/* The panels, and the parts that several charts share. */
.panels { display: flex; flex-wrap: wrap; gap: 0.9rem }
.panels > .panel { flex: 1 1 23.5rem }
.panels > #last-use { flex-grow: 2 }
.panels > #spending { flex-grow: 1.5 }

.panel {
  display: flex;
  flex-direction: column;
  gap: 0.7rem;
  min-width: 0;
  padding: 1rem 1.15rem;
  border: 1px solid var(--border);
  border-radius: 14px;
  background: var(--card);
}

.panel > header > div h2 { margin: 0; font-size: 1rem }
.panel > header { display: flex; flex-wrap: wrap; align-items: start; gap: 0.5rem 1rem }
.panel > header > div { flex: 1 1 13rem }
.panel > header > div p { margin: 0.1rem 0 0; font-size: 0.8rem }

.choices { display: grid; flex: 1; grid-template-columns: minmax(0, 1fr); gap: 1px; margin-inline: -0.45rem }
.choice { display: grid; align-items: center; gap: 0.6rem; padding: 0.2rem 0.45rem; border-radius: 7px; font-size: 0.82rem; text-align: start }
.choice:hover { background: var(--secondary) }
.choice[aria-pressed="true"] { background: var(--selected); box-shadow: inset 0 0 0 1px var(--used) }
.has-choice .choice[aria-pressed="false"]:not(:hover) { opacity: 0.6 }
.figure { text-align: end; white-space: nowrap }

.legend { display: flex; flex-wrap: wrap; align-items: center; gap: 0.2rem 0.9rem; min-height: 1.6rem; color: var(--muted-foreground); font-size: 0.76rem }
.legend > span { display: flex; align-items: center; gap: 0.3rem }

.swatch { flex: none; width: 9px; height: 9px; border-radius: 2px; background: var(--tone); print-color-adjust: exact }
.swatch.unknown { background: none; box-shadow: inset 0 0 0 1.5px var(--tone) }
.used, .keep { --tone: var(--used) }
.idle, .trim { --tone: var(--idle) }
.switch { --tone: var(--switch) }
.unlicensed { --tone: var(--unlicensed) }
.unknown { --tone: var(--unknown) }

.track { display: flex; height: 12px; print-color-adjust: exact }
.track i { background: var(--tone); transition: width 0.2s }
.track .unknown { background: none; box-shadow: inset 0 0 0 1px var(--tone) }

.chart-head { align-items: end; padding-bottom: 0.35rem; border-bottom: 1px solid var(--border); color: var(--muted-foreground); font-size: 0.76rem }

/* A contrast theme takes away backgrounds and shadows, which is what the charts are drawn with. So
   each mark keeps its own color, in a shade that's strong enough, and nothing is faded. */
@media (forced-colors: active) {
  :root {
    --used: light-dark(#00695f, #3fd8c6);
    --idle: light-dark(#b87400, #ffc247);
    --switch: light-dark(#4450e0, #a9a2ff);
    --unlicensed: light-dark(#b00028, #ff6b6b);
    --unknown: CanvasText;
  }

  .swatch, .track i { forced-color-adjust: none }
  .has-choice .choice[aria-pressed="false"]:not(:hover) { opacity: 1 }

  /* Only a selected row has a frame. It has no fill, so that its marks still show. */
  .choice[aria-pressed="true"] { border-color: Highlight; background: Canvas; box-shadow: inset 0 0 0 2px Highlight; color: CanvasText }
  .choice[aria-pressed="true"] .muted { color: inherit }
  .choice[aria-pressed="false"]:not(:hover) { border-color: Canvas }
  .pagination [aria-current="page"] { background: Highlight; color: HighlightText }
}
