.listing, .opening { display: grid; grid-template-columns: minmax(0, 1fr); gap: 0.5rem }
.listing { padding-block: 0.7rem; border-top: 1px solid var(--border) }
.listing :global(td:last-child) { white-space: normal }

.opening { overflow-wrap: anywhere }
.opening :is(h4, p, ul) { margin: 0; padding: 0; list-style: none }
.opening h4 { font-size: 1.15em }
