.stages { display: grid; grid-template-columns: repeat(4, 1fr); gap: .375rem; margin-block: 1.25rem 1.75rem; padding: 0; list-style: none }
.stages li { margin: 0; font-size: .85rem; color: var(--muted-foreground); white-space: nowrap }
.stages li::before { content: ""; display: block; height: 6px; margin-bottom: .35rem; border-radius: 3px; background: var(--border) }
.stages .reached::before { background: var(--primary) }
.stages [aria-current] { color: var(--foreground); font-weight: 600 }
