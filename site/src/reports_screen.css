/* However long its words are, a note stays in view. */
.reports :global(.wrap) { min-width: 6.5rem; overflow-wrap: anywhere }
