/* Six columns have to fit beside the preview. */
@media (min-width: 56rem) {
  .runs :global(:is(th, td)) { padding-inline: 0.35rem; white-space: normal }
  .runs :global(td:first-child) { overflow-wrap: anywhere }
}
