/* Where "Move" would push the savings out of view, the two bills give way, as they do on a card.
   They go by position, since a column's class isn't on its heading. */
@media screen and (width < 1024px) {
  .has-moves :global(tr > :is(:nth-child(5), :nth-child(6))) { display: none }
}
