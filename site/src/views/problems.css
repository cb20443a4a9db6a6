.panel { --tone: var(--destructive); gap: 0.4rem }
#dead-ends, #forwarded-links { --tone: var(--warning) }

h3 { display: flex; align-items: center; gap: 0.4rem; color: var(--tone) }
.clear h3 { color: var(--success) }

.panel > :global(.rows > li) { padding: 0.4rem 0; border-top: 1px solid var(--border) }
.panel :global(button) { align-self: start }
#loops :global(.hops), #lost-redirects :global(.hops) { color: inherit; font-size: 0.85rem }
