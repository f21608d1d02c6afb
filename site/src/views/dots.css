.dots { display: grid; grid-auto-flow: column; grid-auto-columns: 16px; justify-items: center; print-color-adjust: exact }

i { position: relative; width: 10px; height: 10px; border-radius: 50%; background: var(--accent) }
i.filled { background: var(--foreground) }
i.joined::before { content: ""; position: absolute; top: 4px; right: 5px; width: 16px; height: 2px; background: var(--foreground) }

.headings span { writing-mode: vertical-rl; rotate: 180deg; line-height: 1 }

@media (forced-colors: active) {
  i { forced-color-adjust: none; background: none; box-shadow: inset 0 0 0 1px CanvasText }
  i.filled, i.joined::before { background: CanvasText }
}
