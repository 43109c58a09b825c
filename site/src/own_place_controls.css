.own-name { font-weight: 600; overflow-wrap: anywhere }

/* These are large enough for a finger, and far enough apart. */
.actions { --gap: 0 1.25rem }
.actions button { min-height: 2.25rem; font-size: 0.875rem }
