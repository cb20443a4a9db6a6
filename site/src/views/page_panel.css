#here { outline: none }

.route { display: flex; flex-wrap: wrap; margin: 0.2rem 0 0; padding: 0; list-style: none }
.route li { margin: 0 }
.route li:not(:last-child)::after { content: "›"; margin: 0 0.45em; color: var(--muted-foreground) }

.directions {
  display: grid;
  grid-template-columns: repeat(auto-fit, minmax(9rem, 1fr));
  gap: 0.75rem;
}

#incoming { --direction: var(--incoming) }
#outgoing { --direction: var(--outgoing) }
h3 { color: var(--direction) }

/* Solid and dashed edges match the lines on the map. */
.links {
  margin-top: 0.5rem;
  padding: 0.35rem 0.4rem 0.35rem 0.65rem;
  border-left: 2px solid var(--direction);
}

.in-menu { border-left-style: dashed; background: var(--muted) }

h4 {
  display: flex;
  align-items: center;
  gap: 0.35rem;
  color: var(--muted-foreground);
  font-size: 0.78rem;
}

.what-if { display: flex; align-items: center; justify-content: space-between; gap: 0.75rem }
.what-if button { flex: none }
