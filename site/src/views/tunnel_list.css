nav { display: grid; gap: 0.25rem; grid-template-columns: repeat(auto-fill, minmax(10rem, 1fr)) }

nav button {
  align-content: space-between;
  display: grid;
  grid-template-columns: 1fr;
  gap: 0.35rem;
  padding: 0.7rem 0.75rem;
  border: 1px solid transparent;
  border-radius: var(--radius);
  text-align: start;
  overflow-wrap: anywhere;
}

nav button:hover { border-color: var(--border) }
nav button[aria-current="true"] { background: var(--card); border-color: var(--primary) }

.bar { display: flex; height: 0.45rem; border-radius: 1rem; overflow: hidden }
