.chain {
  display: inline-flex;
  gap: .5rem;
  vertical-align: middle;
  background: linear-gradient(var(--border), var(--border)) center / 100% 2px no-repeat;
}

.bead {
  display: inline-grid;
  place-items: center;
  flex: none;
  width: 1.5rem;
  height: 1.5rem;
  border: 2px solid var(--primary-text);
  border-radius: 50%;
  background: var(--background);
  color: var(--primary-text);
  font-size: .7rem;
  font-weight: 700;
}
.bead.invited { border-color: var(--primary); background: var(--primary); color: var(--primary-foreground) }
.bead.agreed { border-color: var(--agreed); background: var(--agreed); color: var(--background) }
.bead.refused, .bead.withdrawn {
  border-color: var(--dropped);
  color: var(--dropped);
  font-size: 1rem;
  line-height: 1;
}
.bead.stood_down { border-color: var(--chase); color: var(--foreground); text-decoration: line-through }
.bead.sealed { border: 1px dashed var(--muted-foreground); color: var(--muted-foreground); font-weight: 400 }
