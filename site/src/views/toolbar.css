.tools { margin-inline-start: auto; --gap: 0.3rem }

@media (width < 30rem) {
  .tools { --gap: 0.15rem }
  .tools button:not(.icon) :global(svg) { display: none }
}
