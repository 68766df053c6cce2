.pair { position: sticky; top: 0.5rem; }
.pair h2 { outline: none; }
.deed { flex: 1; }
