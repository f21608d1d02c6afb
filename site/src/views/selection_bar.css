/* This keeps to one line, so that a new chip never moves a chart from under the pointer. */
#selection {
  position: sticky;
  top: 0;
  z-index: 10;
  display: flex;
  align-items: center;
  gap: 0.5rem;
  height: 2.9rem;
  margin-block: -0.7rem;
  padding-inline: 0.25rem;
  overflow: auto hidden;
  scrollbar-width: thin;
  outline: none;
  background: var(--paper);
  white-space: nowrap;
}

#selection > * { flex: none }
.link { position: sticky; right: -0.25rem; align-self: stretch; padding-inline: 0.5rem; border-radius: 0; background: var(--paper); box-shadow: -0.6rem 0 0.6rem var(--paper) }
p { margin: 0 0.5rem 0 0 }
.filter-chip { border-radius: 1rem; background: var(--selected); box-shadow: inset 0 0 0 1px var(--used) }
