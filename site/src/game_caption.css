.caption { margin: 0; color: var(--muted-foreground) }
.caption b { color: var(--foreground); white-space: nowrap }
