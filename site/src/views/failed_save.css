/* It's at the foot of the window, since an edit can be made anywhere on a long page. */
.failed-save {
  position: fixed;
  z-index: 10;
  inset: auto 1rem 1rem;
  width: fit-content;
  margin-inline: auto;
  border-radius: var(--radius);
  background: var(--card);
  box-shadow: 0 4px 16px #0003;
}
.alert { align-items: center; margin: 0; }
.alert p { margin: 0; }
