.board {
  position: relative;
  aspect-ratio: 112 / 92;
  overflow: hidden;
  cursor: crosshair;
  touch-action: none;
  user-select: none;
  border-radius: 18px;
  background: #173f26;
  box-shadow: 0 10px 30px rgb(30 50 20 / 0.3);
}

/* A swipe on the picture is an edit. So it has to fit the screen, and leave a strip to scroll by on
   each side, or else above or below. That's board.stet's `narrowest_strip` of 60px, and 4px to
   spare for a slight zoom. */
@media (any-pointer: coarse) {
  .board { max-width: calc((100svh - 2 * 64px) * 112 / 92); margin-inline: auto }
}

@media (any-pointer: coarse) and (orientation: landscape) {
  .board { max-width: min((100svh - 12px) * 112 / 92, 100vw - 2 * 64px) }
}

.fills-screen { touch-action: auto }

canvas { position: absolute; inset: 0; width: 100%; height: 100% }

.can-grab { cursor: grab }
.can-grab:active { cursor: grabbing }

/* Once she's loose, the lawn itself shows her reach. */
.loose { cursor: default; touch-action: auto }
.loose #shade { opacity: 0; transition: opacity 0.8s }
