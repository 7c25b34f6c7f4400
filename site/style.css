@import "stet/look";

/* The build works out the page's colors from this one, which is a greengrocer's. */
@palette { color: #1f6b45; gray: warm }

.me { display: flex; align-items: center; gap: 0.5rem; color: inherit; text-decoration: none }
.two-lines { display: grid }
.two-lines small { color: var(--muted-foreground); font-weight: 400 }
.short-form { max-width: 26rem }

/* Signing in */
.entrance { max-width: 28rem; padding-top: 12vh }
.entrance .brand {
  display: flex;
  align-items: center;
  gap: 0.5rem;
  color: var(--primary-text);
  font-size: 1.35rem;
  font-weight: 700;
}
.sign-in { width: 100% }
.signed-out { visibility: hidden }
.sign-in-again { width: 26rem; border: 0; background: none; box-shadow: none }
.sign-in-again[open] { display: grid; gap: 1rem }
.sign-in-again > .row { order: -1 }
.sign-in-again::backdrop { background: var(--background) }
fieldset[name=code] { display: contents }
