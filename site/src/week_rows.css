:global(.list) > li { flex-wrap: wrap; align-items: center; justify-content: end }
:global(.list) > li > :global(:first-child) { flex: 1 1 0; min-width: 0 }
:global(.list) > li:has(:global(.field-error)) { align-items: start }
:global(.list) > li > .hours { flex: none; width: 5.25rem }
.hours label { gap: 0.125rem }
.hours input { min-width: 0; padding-inline: 0.25rem; text-align: end }

/* On the narrowest phones, a place that has buttons or directions goes above its fields. */
@media (width < 23rem) {
  :global(.list) > li > :global(:first-child:has(button, small)) { flex-basis: 100% }
}

/* The margin keeps it clear of the bars when it's scrolled to. */
.news { flex-basis: 100%; scroll-margin-block: 5rem 14rem }
.row { display: flex }
