form {
  display: grid;
  grid-template-columns: auto 6rem auto;
  align-items: center;
  gap: 0 0.3rem;
  padding: 11px 0.4rem;
  border-radius: 10px;
  background: var(--card);
  box-shadow: 0 0 0 1px var(--border), 0 4px 16px #0003;
}
input { min-width: 0; height: 40px; font-size: 1.5rem; text-align: center; }
form > button { align-self: center; }

/* These wrap, and don't widen the box. */
form :global(.refusal), .hint { grid-column: 1 / -1; contain: inline-size; margin: 0; font-size: 0.85rem; line-height: 1.3; text-align: center; }
form :global(.refusal:not(:empty)), .hint { margin-top: 0.4rem; }
