.stage { display: grid; gap: 0.8rem; align-content: space-between; min-height: 11.5rem }

.actions { display: flex; gap: 0.5rem }
.actions button { flex: 1; height: 2.9rem; font-size: 1.05rem }

/* This has to fit beside the main button, so in a wide font its words take two lines. */
.actions .wordy { padding-block: 0; font-size: 0.9rem; line-height: 1.15; white-space: normal }

@media (max-width: 760px) and (pointer: coarse) {
  .stage { gap: 0.3rem; min-height: 12.1rem }
  .actions button { height: 2.75rem }
}
