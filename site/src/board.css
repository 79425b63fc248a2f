.board {
  position: relative;
  aspect-ratio: 112 / 92;
  overflow: hidden;
  cursor: crosshair;
  touch-action: none;
  user-select: none;
  border-radius: 18px;
  background: #173f26;
  box-shadow: 0 10px 30px rgb(30 50 20 / 0.3);
}

canvas { position: absolute; inset: 0; width: 100%; height: 100% }

.can-grab { cursor: grab }
.can-grab:active { cursor: grabbing }

/* Once she's loose, the lawn itself shows her reach. */
.loose { cursor: default; touch-action: auto }
.loose #shade { opacity: 0; transition: opacity 0.8s }
