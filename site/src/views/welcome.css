hgroup, .muted { text-align: center; }
h1 { font-size: clamp(1.8rem, 6vw, 2.8rem); }
ol { margin: 0; font-size: 1.05rem; }
li::marker { color: var(--primary-text); font-weight: 700; }
form { display: flex; flex-direction: row; gap: 0.5rem; }
form button { align-self: end; white-space: nowrap; }
.row { justify-content: center; }

.fan { display: flex; margin-bottom: 0.75rem; }
.fan span { width: min(8.5rem, 29vw); font-size: min(1.35rem, 4.6vw); }
.fan span:first-child { transform: translate(0.5rem, 0.7rem) rotate(-9deg); }
.fan span:last-child { transform: translate(-0.5rem, 0.7rem) rotate(9deg); }
