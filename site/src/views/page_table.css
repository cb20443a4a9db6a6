.pips {
  display: inline-block;
  height: 10px;
  margin-right: 0.5rem;
  background: radial-gradient(circle, var(--primary-text) 3.5px, transparent 4.2px) 0 / 12px 10px;
}
