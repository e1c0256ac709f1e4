.stage {
  position: relative;
  overflow: hidden;
  container-type: size;
  user-select: none;
  -webkit-user-select: none;
}

/* The scene is as large as fits. Its layers all have this one box, and scenery spills out of it. */
.scene {
  --road: 0px;
  --width: min(108cqw, (100cqh - var(--road)) * 1000 / 880);
  position: absolute;
  bottom: var(--road);
  left: calc(50% - var(--width) / 2);
  width: var(--width);
  height: calc(var(--width) * 0.88);
}

.layer, .fringe {
  position: absolute;
  inset: 0;
  width: 100%;
  height: 100%;
  max-width: none;
  overflow: visible;
}

/* The truck leans about the ground, which is at 836 of 880. */
.layer { transform-origin: 50% 95%; will-change: transform; pointer-events: none }

.fringe { will-change: transform; touch-action: none; cursor: grab }
.fringe:active { cursor: grabbing }

.finger { fill: #fff8e722; stroke: #fff8e788; stroke-width: 2 }

/* A small picture has no room for the hint under its pendants, so more of the road is shown. */
@container (max-width: 560px) or (max-height: 520px) {
  .scene { --road: 20px }
}

.glint { fill: #fff }
