.tiles { display: grid; grid-template-columns: repeat(auto-fit, minmax(6.75rem, 1fr)); gap: .625rem }

.tile {
  display: grid;
  place-content: space-between start;
  gap: .125rem;
  padding: .625rem .875rem;
  border: 1px solid var(--border);
  border-top: 3px solid var(--tone, var(--muted-foreground));
  border-radius: var(--radius);
  background: var(--card);
  text-align: start;
}
.tile span { color: var(--muted-foreground); font-size: .875rem }
.tile b { font: 600 1.75rem/1.2 var(--font-sans); font-variant-numeric: tabular-nums }
.tile:hover, .tile[aria-pressed=true] { background: var(--accent) }
.tile[aria-pressed=true] { border-color: var(--tone, var(--muted-foreground)) }

.to_invite { --tone: var(--primary) }
.to_chase { --tone: var(--chase) }
.taking_part { --tone: var(--agreed) }
.exhausted { --tone: var(--dropped) }
