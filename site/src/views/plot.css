.plot {
  position: relative;
  height: clamp(18rem, 100vh - 31rem, 34rem);
  outline: none;
  cursor: crosshair;
  touch-action: none;
  user-select: none;
}

.cursor {
  position: absolute;
  inset-block: 0;
  width: calc(100% / 36);
  border-radius: 4px;
  background: color-mix(in srgb, var(--foreground) 9%, transparent);
  translate: -50% 0;
  pointer-events: none;
}

.handle {
  position: absolute;
  width: 1.15rem;
  height: 1.15rem;
  border: 3px solid var(--hot);
  border-radius: 50%;
  background: var(--panel);
  box-shadow: 0 1px 4px #0004;
  translate: -50% -50%;
  cursor: ns-resize;
  transition: scale 0.1s;
}

.handle:hover { scale: 1.15 }
.handle.current { z-index: 1; background: var(--hot) }
.handle.short { --hot: var(--bad) }

.handle span {
  position: absolute;
  bottom: calc(100% + 0.2rem);
  left: 50%;
  padding-inline: 0.2rem;
  border-radius: 4px;
  background: color-mix(in srgb, var(--panel) 85%, transparent);
  color: var(--foreground);
  font-weight: 650;
  line-height: 1.3;
  translate: -40% 0;
  pointer-events: none;
}

@media (width < 40rem) {
  .plot { height: 19rem }
  .handle:not(.current) span { display: none }
}
