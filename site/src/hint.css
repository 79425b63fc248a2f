/* There's room for the hint and a notice, so that nothing jumps. */
.lines { display: grid; align-content: center; min-height: 3rem; margin-top: 0.5rem; text-align: center }

/* Only a window that's too short to show these lines has to have them over something else. */
.lines:has(.message, .notices) {
  position: sticky;
  inset-block: 0;
  z-index: 1;
  border-radius: 12px;
  background: color-mix(in srgb, var(--leaf) 12%, var(--paper));
}

.hint { margin: 0; color: var(--muted-foreground) }
.message { color: var(--leaf); font-weight: 600 }
.objection { color: var(--tulip); font-weight: 600 }

.notices { color: var(--tulip) }

.notices :global(button) {
  height: auto;
  min-height: 0;
  padding: 0;
  border: 0;
  background: none;
  font: inherit;
  text-decoration: underline;
}

@media (orientation: portrait) {
  .lines { margin-bottom: 0.5rem }
}

/* Here the hint may take two lines, and the notice a third. */
@media (max-width: 760px) {
  .lines { margin-block: 0.25rem; font-size: 0.85rem; line-height: 0.95rem }
}
