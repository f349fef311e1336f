/* The padding is as wide as the figure, so the queries below measure the room that's left over. */
.amount {
  container-type: inline-size;
  justify-self: stretch;
  padding-inline-end: min(100%, var(--figure-width));
  white-space: nowrap;
}

span { display: none; margin-inline-end: calc(-1 * var(--figure-width)) }

@container (0 < width < 5.5ch) {
  .figure { display: block }
}

@container (width >= 5.5ch) {
  .with-currency { display: block }
}
