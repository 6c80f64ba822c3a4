.stage {
  container-type: inline-size;
  position: relative;
  min-width: 0;
  min-height: 0;
  overflow: hidden;
  user-select: none;
}

canvas { position: absolute; inset: 0; width: 100%; height: 100%; }
#large { touch-action: none; cursor: pointer; }
#large.aiming { cursor: move; }
.viewpoints { position: absolute; top: 1rem; left: 1rem; }

.inset {
  position: absolute;
  top: 1rem;
  right: 1rem;
  width: clamp(min(5.6rem, 25%), 19%, 16rem);
  height: auto;
  aspect-ratio: 1;
  overflow: hidden;
  border: 1px solid #ffffff30;
  border-radius: 0.9rem;
}

.inset span {
  position: absolute;
  inset: auto 0 0.3rem;
  font-size: 0.75rem;
  text-align: center;
  text-shadow: 0 0 4px #000;
}

footer {
  position: absolute;
  inset: auto 0.5rem 0.8rem;
  display: grid;
  gap: 0.4rem;
  justify-items: center;
  text-align: center;
  pointer-events: none;
}

p { margin: 0; }
#news { padding: 0.45rem 1.1rem; border: var(--line); border-radius: 1.2rem; background: #191e3ad8; }
#news:empty { position: absolute; opacity: 0; }
.commentary { display: flex; gap: 0.5rem; align-items: center; }
.commentary button { flex: none; border-radius: 1.2rem; pointer-events: auto; }

/* The thrower stands at the top of the picture, so on a narrow one the switch keeps to its corner. */
@container (max-width: 42rem) {
  .viewpoints { flex-direction: column; width: 5rem; }
  .viewpoints button { flex: none; padding: 0; font-size: 0.75rem; }
  .viewpoints :global(svg) { display: none; }
}

@media (max-width: 760px) {
  .viewpoints { top: 0.5rem; left: 0.5rem; }
  #news { padding: 0.25rem 0.7rem; font-size: 0.8rem; }
  .inset { top: 0.5rem; right: 0.5rem; }
}
