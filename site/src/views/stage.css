svg { position: absolute; inset: 0; width: 100%; height: 100%; }
.scene { will-change: transform; touch-action: none; }
.can-grab { cursor: grab; }
.holding { cursor: grabbing; }
