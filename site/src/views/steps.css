.steps { margin: 0; padding: 0; list-style: none; --tone: var(--first) }
.steps li { margin: 0 }

.stop {
  position: relative;
  display: flex;
  flex-wrap: wrap;
  gap: 0.1rem 0.75rem;
  align-items: baseline;
  justify-content: space-between;
  padding-inline-start: 1.4rem;
  font-size: 1rem;
}

.stop::before {
  content: "";
  position: absolute;
  inset: 0.5rem auto auto 0;
  width: 12px;
  height: 12px;
  border-radius: 50%;
  background: var(--tone);
}

.stop button { max-width: 100% }
.stop button:hover { text-decoration: underline }

.hop {
  margin-inline-start: 5px;
  padding: 0.45rem 0 0.6rem calc(1.4rem - 7px);
  border-inline-start: 2px solid var(--tone);
  font-size: 0.85rem;
}

.edit { float: inline-end; margin-block: -0.25rem }
.hop p { margin: 0 }

.hop .break {
  margin-top: 0.4rem;
  padding: 0.45rem 0.65rem;
  border-radius: var(--radius);
  background: color-mix(in srgb, var(--tone) 10%, var(--card));
  color: var(--tone);
}
