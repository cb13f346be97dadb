li {
  display: grid;
  flex: 1 0 6.2rem;
  grid-template: 5rem auto / minmax(0, 1fr);
  min-width: 0;
  margin: 0;
}

svg { width: 100%; height: 100% }

.wall { fill: color-mix(in srgb, var(--tint) 72%, #0c1426) }
.chimney { fill: color-mix(in srgb, var(--tint) 45%, #0c1426) }
.roof { fill: color-mix(in srgb, #f3f8ff calc(var(--frost) * 260%), #39415a) }
.window { fill: #ffd27a; filter: drop-shadow(0 0 2px #ffae3d); transition: fill 0.4s }
.cold .window { fill: #b5e4ff; filter: none; opacity: 0.55 }

/* The border and the shadow are the supply pipe and the return pipe. */
.plate {
  display: grid;
  padding: 0.55rem 0.45rem 0.35rem;
  border-top: 3px solid #ff8a4c;
  background: #111a2c;
  box-shadow: inset 0 2px #111a2c, inset 0 5px #5b9cf0;
  font-size: 0.78rem;
  font-variant-numeric: tabular-nums;
  line-height: 1.25;
  text-align: center;
}

.plate > * { overflow: hidden; text-overflow: ellipsis; white-space: nowrap }
.indoor { color: #ffd27a }
.cold .indoor { color: #9fdcff; font-weight: 700 }

.valve {
  margin-top: 0.15rem;
  border-radius: 4px;
  background: linear-gradient(to right, var(--fill, #8a4a2a) var(--opening), #ffffff14 0);
  font-size: 0.72rem;
}

.cold .valve { --fill: #b3193c }
