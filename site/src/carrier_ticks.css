.ticks { min-width: 0; max-width: none; margin-bottom: 1rem }
legend { font-weight: 600 }
.row { --gap: 0.5rem }

/* The whole box can be pressed, and is large enough for a finger. */
label {
  max-width: 100%;
  padding: 0.625rem 0.75rem;
  border: 1px solid var(--input);
  border-radius: var(--radius);
  overflow-wrap: anywhere;
  cursor: pointer;
}

label:has(:checked) { background: var(--selected) }
