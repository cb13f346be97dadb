/* The street is an evening scene in both the light theme and the dark one. */
.street {
  position: relative;
  overflow: hidden;
  border-radius: 14px;
  background: linear-gradient(
    color-mix(in srgb, #0b1533 calc(var(--frost) * 100%), #34628f),
    color-mix(in srgb, #4a6cae calc(var(--frost) * 100%), #f3c49b) 70%
  );
  color: #f2f6fc;
  color-scheme: dark;
}

.snow {
  position: absolute;
  inset: -120px 0 0;
  background:
    radial-gradient(1.5px 1.5px at 20px 30px, #fff 60%, transparent) 0 0 / 97px 120px,
    radial-gradient(2px 2px at 70px 85px, #fff 60%, transparent) 0 0 / 151px 120px,
    radial-gradient(1px 1px at 40px 12px, #fff 60%, transparent) 0 0 / 59px 60px;
  opacity: calc((var(--frost) - 0.38) * 2.2);
  pointer-events: none;
}

@media (prefers-reduced-motion: no-preference) {
  .snow { animation: snowfall 7s linear infinite }
}

@keyframes snowfall { to { translate: 0 120px } }

.controls, ul, .readings { position: relative }

.controls {
  display: flex;
  flex-wrap: wrap;
  align-items: center;
  justify-content: space-between;
  gap: 0.3rem 1.5rem;
  padding: 0.55rem 1.1rem 0;
}

label, .sending { display: flex; align-items: center; gap: 0.5rem; color: inherit }
.weather { flex: 0 1 26rem }
.weather span { flex: none; width: 8.4rem; white-space: nowrap }
.weather input { flex: 1; min-width: 0 }
output { font-weight: 700 }
.sending input { width: 3.6rem; min-height: 0; height: 1.9rem; text-align: center }

ul { display: flex; overflow-x: auto; min-height: 2rem; margin: 0; padding: 0; list-style: none }

p { margin: 0; padding: 2rem 1rem 4rem; text-align: center }

.readings {
  display: flex;
  flex-wrap: wrap;
  justify-content: center;
  gap: 0 1.2rem;
  margin: 0;
  padding: 0.15rem 1rem 0.45rem;
  background: #111a2c;
  font-size: 0.85rem;
  font-variant-numeric: tabular-nums;
}

.readings div { display: flex; gap: 0.4rem }
dt { flex: none; color: #a9b6cc; font-size: inherit; font-weight: 400 }
dd { margin: 0; font-weight: 600; overflow-wrap: anywhere }
