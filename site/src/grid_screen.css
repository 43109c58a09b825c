.stats { margin-bottom: 1.25rem }

@media (width < 40rem) {
  .stats { grid-template-columns: repeat(2, 1fr); gap: 0.5rem 1.5rem }
  .stats > div { display: flex; align-items: center; justify-content: space-between; padding: 0; border: 0 }
  .total { font-size: 1.25rem }
}
