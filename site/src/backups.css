.outcome, .disputed p { margin: 0 }
.disputed { display: grid; gap: 0.4rem }
.disputed button { font-family: ui-monospace, Menlo, Consolas, "Liberation Mono", monospace }
