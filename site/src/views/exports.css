.outlined { border: 1px solid var(--muted-foreground) }
