/* The map is as large as leaves room for the timeline under it. */
.map {
  position: relative;
  width: min(100%, max(30rem, (100dvh - 236px) * 1160 / 800));
  aspect-ratio: 1160 / 800;
  margin-inline: auto;
}

canvas { position: absolute; inset: 0; width: 100%; height: 100%; touch-action: none; user-select: none; -webkit-tap-highlight-color: transparent }
