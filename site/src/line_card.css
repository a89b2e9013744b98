.line { --lamp-size: 1.6rem; align-content: start; border-top: 3px solid var(--signal); scroll-margin-top: 5rem }
.line > :global(*) { margin-block: 0 }

.signature { display: grid; gap: .35rem; padding-top: .75rem; border-top: 1px dashed var(--unlit); overflow-wrap: anywhere }
.signed-by { color: var(--muted-foreground) }
.canceled .signed-by { text-decoration: line-through }
cite { padding-inline: .2rem; font: italic 600 1.2rem var(--font-heading); color: var(--primary-text) }
blockquote { color: var(--foreground); white-space: pre-line }
