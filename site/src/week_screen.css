.week { width: 100%; max-width: 44rem; margin-inline: auto }
form > h2 { margin-top: 1rem }

/* The total and its button stay in view, however many places there are. */
.save-bar {
  position: sticky;
  bottom: calc(var(--look-bars) - var(--top-bar));
  display: flex;
  flex-wrap: wrap;
  align-items: center;
  gap: 0.5rem 1.5rem;
  padding-block: 0.875rem;
  border-top: 1px solid var(--border);
  background: var(--background);
}

.save-bar > .form-error { flex-basis: 100%; margin: 0 }

/* On a phone that's on its side, a bar with a message would hide the question. */
@media (height < 30rem) {
  .save-bar:has(.form-error) { position: static }
}

.sum { flex: 1; font-weight: 600 }
.track { height: 0.5rem; margin-top: 0.25rem; border-radius: 0.25rem; background: var(--accent) }
.track div { height: 100%; border-radius: inherit; background: var(--primary-text) }
.over { color: var(--destructive) }
.over .track div { background: var(--destructive) }
