.chart { display: grid; gap: 1rem; margin: 0 }
ol, ul { margin: 0; padding: 0; list-style: none }
li { margin: 0; max-width: none }
ol { display: grid; gap: 1rem }

.key { display: flex; flex-wrap: wrap; gap: 0.25rem 1.25rem; font-size: 0.8125rem }
.key li { display: flex; align-items: center; gap: 0.4rem }
.key .swatch { width: 1.25rem; height: 0.875rem; border-radius: 0.125rem }

.heading { display: flex; flex-wrap: wrap; gap: 0 0.75rem; margin-bottom: 0.5rem }
.name { min-width: 8rem; overflow-wrap: anywhere }
.range { font-weight: 600 }
.parts { display: block; margin-top: 0.375rem; color: var(--muted-foreground) }
.bar { position: relative; display: flex; height: 1.625rem }

/* Doubt is hatched and outlined, so that it can't be taken for service, even on paper. */
.swatch { print-color-adjust: exact }
.swatch.is-failing { background: light-dark(#c8372d, #e5675c) }
.swatch.is-working { background: light-dark(#b9e4c4, #27593a) }
.swatch.is-disputed { background: repeating-linear-gradient(135deg, var(--warning-mark) 0 3px, var(--status-fill) 3px 7px) }
.swatch.is-untested { background: repeating-linear-gradient(45deg, var(--input) 0 1.5px, var(--card) 1.5px 7px) }
.doubt { position: absolute; inset-block: -3px; border: 1.5px solid var(--foreground); border-radius: 3px }

.axis { position: relative; height: 1.5rem; border-top: 1px solid var(--input) }

.axis span {
  position: absolute;
  translate: -50%;
  padding-top: 0.4rem;
  background: linear-gradient(var(--input), var(--input)) top / 1px 0.3rem no-repeat;
  color: var(--muted-foreground);
  font-size: 0.75rem;
  white-space: nowrap;
}

@media (width < 40rem) {
  .name { width: 100% }
}
