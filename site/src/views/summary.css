nav { display: flex; flex-wrap: wrap; gap: 0.5rem }

.figure {
  flex: 1 1 auto;
  padding: 0.35rem 0.8rem;
  border: 1px solid var(--border);
  border-radius: 0.6rem;
  background: var(--card);
  color: inherit;
  text-decoration: none;
}

.figure:hover { border-color: var(--ring) }
.figure strong { color: var(--destructive); font: 700 1.3rem var(--font-heading) }
.clear strong { color: var(--success) }

.alert { margin-bottom: 1rem }

@media (max-width: 40rem) {
  nav { display: grid; flex: 1; grid-template-columns: 1fr 1fr }
}
