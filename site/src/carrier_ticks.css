.ticks { min-width: 0; margin-inline: 0; padding: 0; border: 0 }
legend { padding: 0; font-weight: 600 }
.row { --gap: 0.5rem }

/* The whole box can be pressed, and is large enough for a finger. */
label {
  min-height: 2.75rem;
  max-width: 100%;
  align-items: center;
  padding-inline: 0.75rem;
  border: 1px solid var(--input);
  border-radius: var(--radius);
  overflow-wrap: anywhere;
  cursor: pointer;
}

label:has(:checked) { background: var(--selected) }
