.remark { display: block; margin-top: 0.15rem; color: var(--muted-foreground) }
