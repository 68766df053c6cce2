hgroup, .muted { text-align: center; }
h1 { font-size: clamp(1.8rem, 6vw, 2.8rem); }
ol { margin: 0; font-size: 1.05rem; }
li::marker { color: var(--primary-text); font-weight: 700; }
form { display: flex; flex-direction: row; gap: 0.5rem; }
form button { align-self: end; white-space: nowrap; }

.fan { display: flex; margin-bottom: 0.75rem; }

.fan span {
  width: min(8.5rem, 29vw);
  padding: 2.2rem 0 1.4rem;
  border-radius: 6px;
  background: linear-gradient(var(--rule), var(--rule)) 0 1rem / 100% 1.5px no-repeat var(--paper);
  box-shadow: 0 3px 10px #0003;
  font: 1.35rem var(--font-heading);
  text-align: center;
}

.fan span:first-child { transform: translate(0.5rem, 0.7rem) rotate(-9deg); }
.fan span:last-child { transform: translate(-0.5rem, 0.7rem) rotate(9deg); }
