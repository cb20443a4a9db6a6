.panel { --code-max-height: 34rem }
.panel :global(*) { tab-size: 20 }

@media (min-width: 62rem) {
  .with-panel { grid-template-columns: minmax(0, 4fr) minmax(0, 3fr) }
}
