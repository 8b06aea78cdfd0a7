.entry { display: flex; gap: 1rem; align-items: center; justify-content: space-between }
.entry a { font-weight: 600 }
.entry button { flex: none }
