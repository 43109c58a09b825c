.setting { align-self: center; color: var(--muted-foreground); font-size: 0.8125rem }
