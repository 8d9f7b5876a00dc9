blockquote {
  display: grid;
  gap: 0.6rem;
  margin: 0;
  padding: 1rem 1.25rem;
  border: 0;
  border-top: 3px double var(--muted-foreground);
  background: var(--paper);
  color: var(--foreground);
  font: 1.05rem / 1.5 var(--font-heading);
}

.short { white-space: pre-wrap }
.basis, .not-followed { font-size: 0.92rem }
ol, li { margin: 0 }
