.stage {
  position: relative;
  display: grid;
  place-content: end center;
  min-width: 0;
  overflow: hidden;
  container-type: size;
  user-select: none;
  -webkit-user-select: none;
}

/* The scene is as large as fits. Its layers all have this one box, and scenery spills out of it. */
.scene {
  position: relative;
  width: min(108cqw, 100cqh * 1000 / 880);
  aspect-ratio: 1000 / 880;
}

.scene > svg {
  position: absolute;
  inset: 0;
  width: 100%;
  height: 100%;
  max-width: none;
  overflow: visible;
}

/* The truck leans about the ground, which is at 836 of 880. */
.layer { transform-origin: 50% 95%; will-change: transform; pointer-events: none }

.fringe { will-change: transform; touch-action: none; cursor: grab }
.fringe:active { cursor: grabbing }
