p { margin: 0; color: var(--muted-foreground); font-size: 0.92rem }
