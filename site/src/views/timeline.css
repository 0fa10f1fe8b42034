.timeline { display: grid; gap: 4px; padding: 8px 12px 10px; border: 1px solid var(--line); border-radius: 14px; background: var(--card-paper) }

.controls { display: flex; align-items: center; gap: 2px }

.play { flex: none; width: 6.4rem; margin-right: 8px }

#year { font: 700 2rem / 1 var(--font-heading); font-variant-numeric: lining-nums tabular-nums }

/* Its height is fixed, so that the slider doesn't move under a hand as the news changes. */
#news { flex: 1; display: grid; align-items: center; height: 2.5em; margin-left: 10px; overflow-y: auto; font: italic 1.1rem / 1.2 var(--font-heading) }

.years { display: flex; align-items: center; gap: 6px; color: var(--muted-foreground) }

.track { position: relative; flex: 1; height: 68px }

.lives { position: absolute; inset: 4px 5px; display: flex; flex-direction: column; justify-content: center }

.life { position: relative; flex: 0 1 9px }

.stripe { position: absolute; inset-block: 0 1px; min-width: 4px; border-radius: 4px; background: currentColor }

.move { position: absolute; z-index: 1; top: 50%; width: 9px; height: 9px; margin: -5px 0 0 -4.5px; border: 2px solid; border-radius: 50%; background: white }

/* A pennant hangs over the stripes. */
.reunion { position: absolute; top: -8px; width: 10px; height: 10px; margin-left: -5px; background: #c2255c; clip-path: polygon(0 0, 100% 0, 50% 100%) }

input { position: absolute; z-index: 2; inset: 0; width: 100%; height: 100%; margin: 0; padding: 0; appearance: none; background: none; cursor: ew-resize; clip-path: none; overflow: visible; border-radius: 0 }

input::-webkit-slider-runnable-track { height: 100%; background: none; box-shadow: none }

input::-moz-range-track, input::-moz-range-progress { background: none }

input::-webkit-slider-thumb { appearance: none; width: 10px; height: 68px; margin: 0; border: 2px solid #3d3226; border-radius: 5px; background: rgb(255 255 255 / 0.7); box-shadow: 0 1px 4px rgb(0 0 0 / 0.25); border-image: none }

input::-moz-range-thumb { box-sizing: border-box; width: 10px; height: 68px; border: 2px solid #3d3226; border-radius: 5px; background: rgb(255 255 255 / 0.7) }

@media (width < 36rem) {
  .controls { flex-wrap: wrap }
  .play { margin-right: auto }
  #news { flex-basis: 100%; margin-left: 0 }
}
