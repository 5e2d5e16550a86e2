.sheets { display: grid; grid-template-columns: repeat(auto-fit, minmax(10rem, 1fr)); gap: 0.75rem }

.sheet {
  padding: 0.5rem 0.75rem 0.6rem;
  border-top: 6px solid #8a6038;
  border-radius: 6px;
  background: var(--paper);
  box-shadow: 0 1px 3px #0003;
}

h3 { margin: 0; font-size: 0.85rem }
p { margin: 0; color: var(--muted-foreground); font-size: 0.85rem }

ol {
  display: flex;
  flex-wrap: wrap;
  gap: 0.15rem 0.5rem;
  align-items: center;
  margin: 0.2rem 0 0;
  padding: 0;
  list-style: none;
}

li { margin: 0; color: #24408f; font-family: "Segoe Print", "Bradley Hand", var(--font-sans); font-style: italic }

.traced { border-radius: 50%; outline: 2px solid #2470d0; outline-offset: 2px }

.card-line {
  padding: 0 0.35rem;
  border-radius: 3px;
  background: var(--marker);
  color: var(--ink);
  font: 700 0.75rem / 1.6 var(--font-sans);
}
