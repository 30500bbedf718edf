p { color: var(--muted-foreground) }
strong { display: block; margin-bottom: 0.2rem; color: var(--foreground); font-size: 1.05rem }
.dates { white-space: normal; overflow-wrap: normal }
.dates small { display: block }
