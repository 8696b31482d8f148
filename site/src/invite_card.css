.code {
  padding: .6rem;
  border: 2px dashed var(--border);
  border-radius: var(--radius);
  font: 700 1.6rem ui-monospace, monospace;
  letter-spacing: .08em;
  text-align: center;
  user-select: all;
}
