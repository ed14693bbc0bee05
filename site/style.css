@import "stet/look";

@palette { color: #24508f }

:root {
  --font-heading: "Iowan Old Style", Charter, "Palatino Linotype", Georgia, serif;
  --agreed: light-dark(#1b7a4b, #5fc891);
  --substitute: light-dark(#7fcbb0, #2f7f68);
  --chase: light-dark(#c98a12, #e9b54d);
  --dropped: light-dark(#b23b32, #f08c82);
}

.account-link { display: flex; align-items: center; gap: .5rem; color: inherit; text-decoration: none }
.field { display: grid; gap: .25rem; align-content: start }
.short-form { max-width: 28rem }
.two-lines { display: grid; line-height: 1.35 }
.keeps-lines { white-space: pre-line; overflow-wrap: anywhere }
.country-panel { --gap: 1.25rem }
.country-panel > * { min-width: 0 }
.country-table { margin-top: 2rem }
.bar-cell { width: 28% }
.sample-drop { min-height: 0; padding-block: 1.5rem; gap: .75rem }
.sample-drop p { max-width: 36rem }

/* Signing in */
.welcome {
  display: grid;
  grid-template-columns: repeat(auto-fit, minmax(min(20rem, 100%), 1fr));
  place-content: center;
  align-items: center;
  gap: 2.5rem;
  max-width: 56rem;
  min-height: 100dvh;
  margin-inline: auto;
  padding: 1.5rem;
}
.welcome svg { width: 3rem; height: 3rem; color: var(--primary-text) }
.welcome-title { font: 600 2.5rem/1.1 var(--font-heading) }
.welcome-title + p { font-size: 1.1rem; color: var(--muted-foreground) }
.sign-in { width: 100%; max-width: 24rem; margin-inline: auto }
.signed-out { visibility: hidden }
.sign-in-again { width: 26rem; border: 0; background: none; box-shadow: none }
.sign-in-again[open] { display: grid; gap: 1rem }
.sign-in-again > .row { order: -1 }
.sign-in-again::backdrop { background: var(--background) }
