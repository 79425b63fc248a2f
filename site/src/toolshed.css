.tools { display: flex; gap: 0.5rem }
.tools button { flex: 1 }
.tools button[aria-pressed="true"] { background: var(--leaf); color: var(--panel) }

/* This has room for a bed's two lines, so that the controls don't jump. */
.selection {
  display: grid;
  gap: 0.4rem;
  align-content: center;
  min-height: 6rem;
  padding: 0.4rem 0.8rem;
  border-radius: 12px;
  background: var(--paper);
}

.line { display: flex; gap: 0.5rem; align-items: center }
.line > :first-child { flex: 1; min-width: 0 }

/* A bed's two lines are taller here, and have to fit in the same room. */
@media (max-width: 760px) and (pointer: coarse) {
  .selection { gap: 0.15rem; padding-block: 0.15rem }
}
