.prices :global(:is(td, th)) { height: auto; padding-block: 0.2rem }

input { width: 4.5rem; margin-inline-end: 3px; text-align: end }
input:invalid { border-color: var(--destructive); outline-color: var(--destructive) }
