.listing, .opening { display: grid; grid-template-columns: minmax(0, 1fr); gap: 0.5rem }
.listing { padding-block: 0.7rem; border-top: 1px solid var(--border) }
.listing :global(td:last-child) { white-space: normal }
.clause { display: inline-block }

.opening { overflow-wrap: anywhere }
.opening :is(h4, p, ul) { margin: 0; padding: 0; list-style: none }
.opening h4 { font-size: 1.15em }

.paper-list { page: list; table-layout: fixed; color: #000; font-size: 10.5pt }
.paper-list, .entries { width: 100% }
.paper-list > tbody > tr { break-inside: auto }
.paper-list > * > tr > * { padding: 0; border: 0; white-space: normal }
.paper-list .running-head { padding-bottom: 1mm; border-bottom: 1px solid #000 }
.paper-list .opening { margin-block: 4mm }

/* A browser only repeats a head that's short, so long names are cut here. The opening has them whole. */
.running-head p {
  display: -webkit-box;
  -webkit-box-orient: vertical;
  -webkit-line-clamp: 3;
  overflow: hidden;
  margin: 0;
  color: #000;
  font-size: 10.5pt;
  line-height: 1.3;
  overflow-wrap: anywhere;
}

/* The version stands beside the title, so that it's never cut with it. */
.running-head div { display: flex; align-items: end }
.running-head .version { flex: none }

.entries { table-layout: fixed }
.entries :is(th, td) { height: auto; padding: 1mm 2mm 1mm 0; color: #000; white-space: normal }
.entries th:nth-child(1) { width: 38mm }
.entries th:nth-child(2) { width: 16mm }
.entries tr { break-inside: avoid }
.entries td:first-child { font-family: Menlo, Consolas, "Liberation Mono", monospace }
