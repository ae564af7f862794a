small { display: block; color: var(--muted-foreground) }

/* On a phone, cells are closer and may wrap, so that the rate isn't pushed out of view. */
@media (max-width: 30rem) {
  .months :global(:is(th, td)) { white-space: normal; padding-inline: 0 }
  .months :global(:is(th + th, td + td)) { padding-inline-start: .5rem }
  .months :global(td:nth-child(2)), .months :global(td:nth-child(3)) { white-space: nowrap }
}
