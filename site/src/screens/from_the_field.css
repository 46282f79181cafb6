.cuttings { display: grid; grid-auto-flow: dense; white-space: nowrap }

@media (max-width: 22rem) {
  .cuttings > :global(button) { padding-inline: 0.4rem }
}
