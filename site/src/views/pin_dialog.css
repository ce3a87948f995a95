.places { display: grid; gap: 0.3rem; max-height: 17rem; padding: 0.25rem; overflow-y: auto }

.places button {
  display: flex;
  justify-content: space-between;
  gap: 1rem;
  padding: 0.5rem 0.7rem;
  border: 1px solid var(--border);
  border-radius: var(--radius);
  text-align: start;
}

.places button:enabled:hover { border-color: var(--primary); background: var(--muted) }
