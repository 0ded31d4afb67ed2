.outcome, .disputed p { margin: 0 }
.disputed { display: grid; gap: 0.4rem }
.disputed button { font-family: ui-monospace, Menlo, Consolas, "Liberation Mono", monospace }
.brought-back ul { display: grid; gap: 0.4rem; margin: 0; padding: 0; list-style: none; overflow-wrap: anywhere }
