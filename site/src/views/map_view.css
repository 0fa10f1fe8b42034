/* The map is as large as leaves room for the timeline under it. The hint and the report hang
   over its top edge, where nothing stands. */
.map {
  position: relative;
  width: min(100%, max(30rem, (100dvh - 268px) * 1160 / 800));
  aspect-ratio: 1160 / 800;
  margin-inline: auto;
}

@media (width >= 48rem) {
  .map { grid-row: 2; margin-top: -18px }
}

canvas { position: absolute; inset: 0; width: 100%; height: 100%; touch-action: pan-y pinch-zoom; user-select: none; -webkit-user-select: none; -webkit-touch-callout: none; -webkit-tap-highlight-color: transparent }
