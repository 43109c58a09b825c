.pair { display: grid; gap: 0.25rem; grid-auto-rows: 2.125rem; container-type: inline-size }
.setting { align-self: center; color: var(--muted-foreground); font-size: 0.8125rem }

.tile {
  display: flex;
  align-items: center;
  gap: 0.4rem;
  padding-inline: 0.6rem;
  border-radius: 0.375rem;
  font-size: 0.875rem;
  font-weight: 550;
  text-decoration: none;
}

.tile:hover { border-color: var(--status-ink); border-style: solid }
.tile small { margin-inline-start: auto; color: inherit; font-size: 0.75rem; font-weight: 400 }

/* A square says less as its column narrows. */
@container (width < 10.25rem) {
  .tile small { display: none }
}

@container (width < 6.5rem) {
  .tile { justify-content: center; padding-inline: 0 }
  .word { display: none }
}
