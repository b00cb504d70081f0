form { display: flex; flex-direction: row; align-items: center; gap: 0.4rem; margin-top: 0.3rem; }
input { width: 3.5rem; text-align: center; }
form + :global(.refusal) { margin: 0; line-height: 1.35; }
