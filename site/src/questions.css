h3 { margin: 0.4rem 0 -0.3rem; font-size: 1.1rem }

.question {
  display: grid;
  flex: 1;
  grid-template-columns: minmax(0, 1fr);
  gap: 0.4rem;
  min-width: 0;
}

textarea { min-height: 0; resize: none }
.prompt { font-weight: 600 }
.settings { display: flex; align-items: center; gap: 0.4rem }
.settings select { width: auto; min-width: 0 }
.settings button { flex: none; margin-inline-start: auto }
