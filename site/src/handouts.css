.edition, .handout { display: grid; grid-template-columns: minmax(0, 1fr); gap: 0.4rem }
.edition h3, .handout > b { overflow-wrap: anywhere }
.edition h3 { margin: 0 0 -0.3rem; font-size: 1rem }
.edition > small { color: var(--muted-foreground) }
.handout { gap: 0 }
.handout > footer { gap: 0.1rem }
