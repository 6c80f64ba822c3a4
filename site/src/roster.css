nav { display: flex; gap: 0.25rem; }

nav button {
  display: grid;
  place-content: center;
  justify-items: center;
  gap: 0.1rem;
  min-width: 2.9rem;
  padding: 0.3rem 0.4rem;
  border-radius: var(--radius);
  font-weight: 600;
  line-height: 1.1;
}

nav button:hover { background: var(--muted); }
nav [aria-current="step"] { background: var(--muted); box-shadow: inset 0 0 0 1px var(--gold); }

.stars { display: flex; font-size: 0.62rem; color: var(--faint); }
.stars :global(svg) { display: block; width: 1em; height: 1em; }
.earned { color: var(--gold); }
.earned :global(svg) { fill: currentcolor; }

/* The look stops colors from being forced on the current shift, so ours have to give way there. */
@media (forced-colors: active) {
  nav button[aria-current="step"] { background: Highlight; box-shadow: none; }
  .stars, .earned { color: inherit; }
}

.result {
  display: grid;
  gap: 0.7rem;
  justify-items: center;
  padding: 1.4rem 1rem 1rem;
  border-top: 1px solid var(--gold);
  background: var(--raised);
  text-align: center;
}

.result .stars { font-size: 2.8rem; }
.result button { width: 100%; min-height: 2.8rem; font-size: 1.05rem; font-weight: 700; }
h2 { margin: 0; font-size: 1.2em; }
p { margin: 0; color: var(--soft); }

@media (prefers-reduced-motion: no-preference) {
  .result .earned { animation: pop 0.5s cubic-bezier(0.3, 2, 0.6, 1) backwards; }
  .result .earned:nth-child(2) { animation-delay: 0.2s; }
  .result .earned:nth-child(3) { animation-delay: 0.4s; }
}

@keyframes pop { from { scale: 0; } }

@media (max-width: 900px) {
  nav { gap: 0; }
  nav button { min-width: 2.4rem; padding-inline: 0; }
}

@media (max-width: 760px) {
  nav { order: 1; width: 100%; }
  nav button { flex: 1; min-width: 0; }
  .result { order: -1; padding-top: 0.8rem; }
}
