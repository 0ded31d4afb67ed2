.printout { display: none }

@media print {
  .printout { display: block }
  .printout > p { margin: 20mm }
  [data-paper="a4"] { page: a4 }
  [data-paper="letter"] { page: letter }

  /* A page shrinks to fit any margins. If it ran on to another, each later back would be wrong. */
  .printed-page { position: relative; height: 100vh; overflow: hidden; break-inside: avoid }
  .printed-page + .printed-page, article + article { break-before: page }
  .printed-page :global(.page) { height: 100% }

  .sample .printed-page:nth-child(odd)::after {
    content: "SAMPLE";
    position: absolute;
    inset: 0;
    display: grid;
    place-items: center;
    font: 700 40mm sans-serif;
    color: rgb(0 0 0 / 0.12);
    rotate: -50deg;
  }
}
