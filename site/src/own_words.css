.phrase { font-weight: 400 }
.phrase textarea { min-height: 0; resize: none }
