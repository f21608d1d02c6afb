.prices { max-height: max(10rem, calc(100dvh - 19rem)) }
.prices :global(:is(td, th)) { height: auto; padding-block: 0.2rem }

input { width: 5.5rem; margin-inline-end: 3px; text-align: end }
input:invalid { border-color: var(--destructive); outline-color: var(--destructive) }
