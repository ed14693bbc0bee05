.slots {
  display: grid;
  grid-template-columns: repeat(auto-fit, minmax(min(17rem, 100%), 1fr));
  gap: 1rem;
  padding: 0;
  list-style: none;
}

.slot {
  display: flex;
  flex-direction: column;
  gap: 1rem;
  margin: 0;
  padding: 1.125rem;
  border: 1px solid var(--border);
  border-radius: calc(var(--radius) * 1.5);
  background: var(--card);
  overflow-wrap: anywhere;
}
.slot.current { border-color: var(--primary); box-shadow: 0 0 0 1px var(--primary), 0 6px 18px #0000000f }
.slot.sealed {
  border-style: dashed;
  --stripe: color-mix(in srgb, var(--muted) 55%, var(--background));
  background: repeating-linear-gradient(135deg, var(--stripe) 0 8px, var(--background) 0 16px);
}

.turn { font-weight: 600 }
.school { display: grid; gap: .125rem }
.school > *, .history p { margin: 0 }
.school h2 { font: 600 1.4rem/1.25 var(--font-heading) }
.seal { display: flex; align-items: center; gap: .75rem; margin-block: auto; color: var(--muted-foreground) }
.seal :global(svg) { flex: none; width: 1.5rem; height: 1.5rem }
.steps { margin-top: auto }
.steps:empty { display: none }

.history { max-width: 46rem; margin-top: 1.25rem; padding: 0; list-style: none }
.history li {
  position: relative;
  display: grid;
  gap: .125rem;
  margin: 0 0 0 .3rem;
  padding: 0 0 1.125rem 1.375rem;
  border-left: 2px solid var(--border);
}
.history li:last-child { border-color: transparent }
.history li::before {
  content: "";
  position: absolute;
  top: 0;
  left: -.5rem;
  width: .875rem;
  height: .875rem;
  border-radius: 50%;
  background: var(--tone, var(--muted-foreground));
}
.history b { font-weight: 600; line-height: 1.2; margin-top: -.125rem }
.history .invite { --tone: var(--primary) }
.history .agree { --tone: var(--agreed) }
.history .refuse, .history .withdraw { --tone: var(--dropped) }
