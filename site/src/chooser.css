nav { display: flex; gap: 0.35rem; margin-top: 0.7rem }

button {
  position: relative;
  flex: 1;
  min-width: 0;
  padding: 0;
  border: 1px solid var(--rule);
  background: var(--panel);
}

button[aria-pressed="true"] { border-color: var(--leaf); background: var(--leaf); color: var(--panel) }
span { position: absolute; top: -0.5rem; right: -0.3rem; display: flex; font-size: 0.9rem }
