.unread-work { display: flex; flex-wrap: wrap; align-items: center; justify-content: space-between; gap: 0.5rem 1rem; margin-bottom: 0.75rem; }
.unread-work p { margin: 0; font-weight: 600; }
