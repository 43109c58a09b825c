.week { width: 100%; max-width: 44rem; margin-inline: auto }
.list > li { flex-wrap: wrap; align-items: center; justify-content: end }
.list > li > :global(:first-child) { flex: 1 1 0; min-width: 0 }
.list > li:has(:global(.field-error)) { align-items: start }
.list > li > .hours { flex: none; width: 5.25rem }
.hours label { gap: 0.125rem }
.hours input { min-width: 0; padding-inline: 0.25rem; text-align: end }
form > h2 { margin-top: 1rem }

/* On the narrowest phones, a place that has buttons or directions goes above its fields. */
@media (width < 23rem) {
  .list > li > :global(:first-child:has(button, small)) { flex-basis: 100% }
}

/* The total and its button stay in view, however many places there are. */
.save-bar {
  position: sticky;
  bottom: calc(var(--look-bars) - var(--top-bar));
  display: flex;
  flex-wrap: wrap;
  align-items: center;
  gap: 0.5rem 1.5rem;
  padding-block: 0.875rem;
  border-top: 1px solid var(--border);
  background: var(--background);
}

.save-bar > .form-error { flex-basis: 100%; margin: 0 }

/* On a phone that's on its side, a bar with a message would hide the question. */
@media (height < 30rem) {
  .save-bar:has(.form-error) { position: static }
}

.sum { flex: 1; font-weight: 600 }
.track { height: 0.5rem; margin-top: 0.25rem; border-radius: 0.25rem; background: var(--accent) }
.track div { height: 100%; border-radius: inherit; background: var(--primary-text) }
.over { color: var(--destructive) }
.over .track div { background: var(--destructive) }
