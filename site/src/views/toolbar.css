.tools { margin-inline-start: auto; --gap: 0.3rem }
