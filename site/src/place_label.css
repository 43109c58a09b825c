.place { display: flex; align-items: center; gap: 0.75rem; min-width: 0; white-space: normal }
.place-name { font-weight: 600; overflow-wrap: anywhere }
small { display: block; color: var(--muted-foreground); overflow-wrap: anywhere }

.kind {
  display: grid;
  place-items: center;
  flex: none;
  width: 2.25rem;
  height: 2.25rem;
  border-radius: 50%;
  background: var(--selected);
  color: var(--primary-text);
}

@media (width < 40rem) {
  .kind { display: none }
}

.only-you { font-family: var(--font-sans); vertical-align: middle; white-space: nowrap }
