.week { width: 100%; max-width: 44rem; margin-inline: auto }
.list > li { flex-wrap: nowrap; align-items: center }
.list > li > .hours { flex: none; width: 5.25rem }
.hours label { gap: 0.125rem }
.hours input { min-width: 0; padding-inline: 0.25rem; text-align: end }
form > h2 { margin-top: 1rem }

/* On the narrowest phones, an own place's name and buttons go above its fields. */
@media (width < 23rem) {
  .list > .own { display: grid; grid-template-columns: minmax(0, 1fr) auto; justify-items: end }
  .own > .hours:last-child { grid-column: 2 }
}

/* The total and its button stay in view, however many places there are. */
.save-bar {
  position: sticky;
  bottom: calc(var(--look-bars) - var(--top-bar));
  display: flex;
  align-items: center;
  gap: 1.5rem;
  padding-block: 0.875rem;
  border-top: 1px solid var(--border);
  background: var(--background);
}

.sum { flex: 1; font-weight: 600 }
.track { height: 0.5rem; margin-top: 0.25rem; border-radius: 0.25rem; background: var(--accent) }
.track div { height: 100%; border-radius: inherit; background: var(--primary-text) }
.over { color: var(--destructive) }
.over .track div { background: var(--destructive) }
