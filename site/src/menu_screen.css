.menu {
  display: grid;
  gap: 1rem;
  width: min(100%, max(52rem, (100dvh - 16rem) * 2), 76rem);
  margin: 0.5rem auto 0;
}

header { display: flex; flex-wrap: wrap; gap: 0.25rem 2rem; align-items: center }
h1 { margin: 0; color: #1f4a31; font-size: clamp(2rem, 4vw, 3rem); letter-spacing: -0.02em; outline: none }
header p { flex: 1 1 20rem; margin: 0; font-size: 1rem }

ol {
  display: grid;
  grid-template-columns: repeat(auto-fit, minmax(9.5rem, 1fr));
  gap: 0.6rem;
  margin: 0;
  padding: 0;
  list-style: none;
}

li { margin: 0 }

button {
  display: grid;
  grid-template: auto auto 1fr auto / 1fr;
  gap: 0.15rem;
  width: 100%;
  height: 100%;
  padding: 0.65rem 0.75rem;
  border: 2px solid transparent;
  border-radius: 10px;
  background: var(--paper);
  box-shadow: 0 1px 3px #0004;
  font-size: 1.15rem;
  line-height: 1.25;
  text-align: left;
  cursor: pointer;
  transition: translate 0.12s;
}

button:hover { border-color: var(--ink); translate: 0 -3px }
.next { border-color: var(--ink); background: #fff0a8 }
b { font-family: var(--font-heading); font-size: 0.95rem }
small, .tagline { color: #55513f; font-size: 0.8rem }

.foot { display: flex; align-items: center; justify-content: space-between }
.play { padding: 0.1rem 0.6rem; border-radius: 1rem; color: #1f5c3a; font-size: 0.85rem; font-weight: 700 }
.next .play { background: #1f5c3a; color: #fff }

.caption {
  position: absolute;
  left: 0.75rem;
  bottom: 0.6rem;
  margin: 0;
  padding: 0.15rem 0.7rem;
  border-radius: 1rem;
  background: #1f4a31;
  color: #fff;
  font-size: 0.85rem;
}

@media (max-width: 40rem) {
  .caption { left: 0.3rem; bottom: 0.2rem; font-size: 0.65rem }
  li:last-child { grid-column: 1 / -1 }
}
