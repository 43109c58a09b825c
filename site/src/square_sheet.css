.square-sheet { width: 28rem; max-width: 100vw }
header { display: flex; align-items: start; justify-content: space-between; gap: 1rem }
h2, li { overflow-wrap: anywhere }
li { align-items: center; gap: 0.75rem }
h2 { font-size: 1.4rem }

.choices { display: grid; grid-template-columns: 1fr 1fr; gap: 0.5rem; width: 100% }

.choices label {
  padding: 0.75rem;
  border: 1px solid var(--input);
  border-radius: var(--radius);
  font-weight: 600;
  cursor: pointer;
}

.choices label:has(:checked) {
  border-color: var(--status-ink);
  background: var(--status-fill);
  color: var(--status-ink);
}

.outcome { display: grid; place-items: center; flex: none; width: 2rem; height: 2rem; border-radius: 50% }
