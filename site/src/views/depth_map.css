.map {
  margin: 0;
  overflow: hidden;
  border: 1px solid var(--border);
  border-radius: 0.8rem;
  background: var(--card);
}

svg { display: block; width: 100% }
text { fill: var(--foreground); font-size: 13px; text-anchor: middle }

.column rect { fill: light-dark(#1597b3, #1a86a8) }
.tray rect { fill: var(--muted) }
.occupied rect { fill: var(--destructive-soft) }
.heading { fill: var(--primary-text); font: 700 17px var(--font-heading) }
.occupied .heading { fill: var(--destructive) }
.tally { fill: var(--muted-foreground); font-size: 12px }

.line { fill: none; stroke-linecap: round; stroke-width: 1.8 }
.as-branch { stroke: var(--primary-text); stroke-width: 1.4; opacity: 0.35 }
.as-route { stroke: var(--primary-text); stroke-width: 5 }
.as-lost { stroke: var(--destructive); stroke-dasharray: 1 5; stroke-width: 2.2 }
.as-detour { stroke: var(--warning-mark); stroke-width: 3 }
.as-incoming { stroke: var(--incoming) }
.as-outgoing { stroke: var(--outgoing) }
.in-menu { stroke-dasharray: 3 5; stroke-width: 1.3 }

/* Nearly every page links to those in the menu, so these lines have to stay in the background. */
.as-incoming.in-menu { opacity: 0.2 }
.as-outgoing.in-menu { opacity: 0.55 }

.stop { cursor: pointer; outline: none }
.target { fill: transparent }
.stop:hover .target { fill: color-mix(in srgb, var(--primary-text) 12%, transparent) }
.stop:focus-visible .target { stroke: var(--ring); stroke-width: 2 }

.stop text {
  paint-order: stroke;
  stroke: color-mix(in srgb, var(--selected) 85%, transparent);
  stroke-linejoin: round;
  stroke-width: 4;
}

.dot { fill: var(--card); stroke: var(--primary-text); stroke-width: 2; transition: fill 0.3s, stroke 0.3s }
.dead-end { stroke: var(--warning-mark) }
.halo { fill: var(--primary-text); opacity: 0; transition: opacity 0.3s }

[data-mark="here"] .halo { opacity: 0.25 }
[data-mark="here"] .dot, [data-mark="on_route"] .dot { fill: var(--primary-text) }
[data-mark="here"] text, [data-mark="on_route"] text { font-weight: 700 }

[data-mark="retired"] .halo { fill: var(--foreground); opacity: 0.2 }
[data-mark="retired"] .dot { fill: var(--foreground); stroke: var(--foreground) }
[data-mark="retired"] text { stroke: none; text-decoration: line-through }
[data-mark="stranded"] .halo { fill: var(--destructive); opacity: 0.2 }
[data-mark="stranded"] .dot { fill: var(--destructive); stroke: var(--destructive) }
[data-mark="stranded"] text { fill: var(--destructive); font-weight: 700 }
[data-mark="deeper"] .dot { fill: var(--warning-mark); stroke: var(--warning-mark) }

figcaption {
  display: flex;
  flex-wrap: wrap;
  gap: 0.25rem 1.1rem;
  margin: 0;
  padding: 0.55rem 1rem;
  border-top: 1px solid var(--border);
  color: var(--muted-foreground);
  font-size: 0.8rem;
}

.key { display: flex; align-items: center; gap: 0.3rem }
.key svg { width: 24px }
.key .in-menu { opacity: 1 }
