.prices :global(:is(td, th)) { height: auto; padding-block: 0.2rem }

input { width: 5.5rem; margin-inline-end: 3px; text-align: end }
input.mistake { border-color: var(--destructive); outline-color: var(--destructive) }

/* A refusal wraps under its field, and doesn't widen the column. */
.prices :global(.field-error) { width: 0; min-width: 100%; white-space: normal }
