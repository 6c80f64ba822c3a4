aside { display: flex; flex-direction: column; overflow-y: auto; border-left: var(--line); }
section { padding: 0.8rem 1rem 0; }
h2 { margin: 0; font-size: 1.25rem; }
p { margin: 0.3rem 0 0; font-size: 0.9rem; line-height: 1.4; color: var(--soft); }

h3, dt {
  margin: 0;
  font-size: 0.7rem;
  font-weight: 600;
  letter-spacing: 0.09em;
  text-transform: uppercase;
  color: var(--faint);
}

dl { display: flex; gap: 2.2rem; margin: 0.8rem 0 0; }
dd { margin: 0; font-size: 1.3rem; font-weight: 600; font-variant-numeric: tabular-nums; }

/* This scrolls by itself, so that the controls stay in view without covering any of it. */
.shift { flex: 1; min-height: 6rem; padding-bottom: 0.8rem; overflow-y: auto; scroll-padding: 0.5rem; }

.shift, .controls { outline: none; }

ul { margin: 0.2rem 0 0; padding: 0; list-style: none; }
li { display: flex; gap: 0.55rem; align-items: center; margin: 0; padding: 0.12rem 0; }
li small { display: flex; gap: 0.25rem; align-items: center; margin-left: auto; color: var(--faint); }
li button { margin-left: auto; }
li.done > span { opacity: 0.5; }
li.done small, p.good { color: var(--safe); }
p.refused { color: var(--too-fast); }

.nugget {
  flex: none;
  width: 0.7rem;
  height: 1rem;
  clip-path: polygon(50% 0, 100% 50%, 50% 100%, 0 50%);
}

#sacks { display: grid; grid-template-columns: 1fr 1fr; gap: 0.4rem; margin-top: 0.4rem; }
#sacks button { justify-content: start; }
#sacks [aria-pressed="true"] { box-shadow: inset 0 0 0 1px var(--gold); }

.controls {
  display: grid;
  gap: 0.5rem;
  padding-bottom: 1rem;
  border-top: var(--line);
  background: var(--raised);
}

fieldset {
  display: grid;
  grid-template-columns: auto minmax(0, 1fr) 4.8rem;
  gap: 0.5rem 0.6rem;
  align-items: center;
  margin: 0;
  padding: 0;
  border: 0;
}

[type="range"] { width: 100%; }
.reading { font-size: 0.9rem; text-align: right; font-variant-numeric: tabular-nums; }
.buttons { display: flex; gap: 0.5rem; }

/* If the row is tight its labels wrap, since a second row would push other things out of view. */
.buttons button {
  flex: 1 0 auto;
  max-width: 7rem;
  min-height: 2.8rem;
  padding: 0 0.5rem;
  line-height: 1.1;
  white-space: normal;
}

/* This has room for its longest label, so that no button moves when the label changes. */
.buttons .primary { flex: 1 1 9.4rem; max-width: none; font-size: 1.05rem; font-weight: 700; }
#put-back { flex-shrink: 100; }

@media (max-width: 760px) {
  aside { border-left: 0; }
  .shift { overflow-y: visible; }
  .controls { order: -1; padding-bottom: 0.8rem; }
  .briefing { display: grid; }
  dl { order: -1; margin: 0 0 0.6rem; }
}
