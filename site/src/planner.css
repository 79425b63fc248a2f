.stock { display: flex; justify-content: space-between; align-items: center }

/* This keeps its room while it's empty, so that the controls don't jump. */
#borrowed { min-height: 1lh; margin: 0.25rem 0.8rem -0.6rem; font-size: 0.85rem; font-weight: 600 }

.warning-light {
  --tone: var(--leaf);
  display: grid;
  padding: 0.5rem 0.8rem;
  border-radius: 12px;
  background: color-mix(in srgb, var(--tone) 10%, var(--panel));
}

.warning-light.is-on { --tone: var(--tulip) }
.warning-light b { color: var(--tone) }

@media (max-width: 760px) and (pointer: coarse) {
  #borrowed { margin-bottom: -0.3rem }
  .warning-light { padding-block: 0.3rem }
}
