.actions { display: grid; gap: 0.4rem }
.actions p { margin: 0 0 0.3rem }
.actions :global(button) { justify-content: start; width: 100% }
