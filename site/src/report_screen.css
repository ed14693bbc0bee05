.reasons { display: grid; gap: .875rem; margin-top: 1rem; padding: 0; list-style: none }
.reasons li { display: grid; grid-template-columns: 1fr auto; gap: .25rem; margin: 0 }
.reason-bar { grid-column: 1 / -1; height: .375rem; background: var(--dropped); print-color-adjust: exact }

.columns { gap: 2rem 3rem; margin-top: .75rem }
section { padding-top: .875rem; border-top: 1px solid var(--border) }
