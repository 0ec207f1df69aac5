@import "stet/look";

/* Lettuce green on warm grays. Amber is kept for a site that lacks a key holder. */
@palette { color: #2f7d32; gray: warm }

.sign-in { width: 100%; max-width: 24rem; margin-inline: auto }
.signed-out { visibility: hidden }
.sign-in-again { width: 26rem; border: 0; background: none; box-shadow: none }
.sign-in-again[open] { display: grid; gap: 1rem }
.sign-in-again > .row { order: -1 }
.sign-in-again::backdrop { background: var(--background) }
fieldset[name=code] { display: contents }

.account { display: flex; align-items: center; gap: 0.5rem; color: inherit; text-decoration: none }
.two-lines { display: grid; line-height: 1.3 }
.two-lines small { color: var(--muted-foreground); font-weight: 400 }
.post-form input { width: 7.5rem }
