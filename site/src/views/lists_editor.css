.panel {
  --code-min-height: 26rem;
  --code-max-height: 26rem;
  gap: 0.5rem;
}

.panel header { display: flex; align-items: center; justify-content: space-between }
.panel p, .notes { font-size: 0.82rem }
.notes strong { color: var(--warning) }
