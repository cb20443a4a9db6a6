.suggestions, .retiree { display: grid; gap: 0.4rem }
.suggestions button { justify-content: space-between; text-align: start; white-space: normal }

.retiree { padding: 0.6rem 0.75rem; border: 1px solid var(--border); border-radius: 0.6rem }
.retiree p { display: flex; align-items: center; justify-content: space-between; gap: 0.5rem }
.retiree button { flex: none }
