@import "stet/look";

/* Green is for what is clean, and the orange of a safety vest is for litter. */
@palette { color: #1f7a4d; gray: warm }

:root {
  --radius: 0.7rem;
  --litter: light-dark(#c2500a, #fb9a4b);
  --street-change: light-dark(#3557c4, #93adff);
}

/* A name or a note may have no spaces, so any text can break where it would otherwise not fit. */
body { overflow-wrap: anywhere }

.logo {
  flex: none;
  width: 1.75rem;
  height: 1.75rem;
  padding: 0.25rem;
  border-radius: 0.45rem;
  background: var(--primary);
  fill: none;
  stroke: var(--primary-foreground);
  stroke-width: 2.4;
  stroke-linecap: round;
  stroke-linejoin: round;
}

/* The names in the top bar are shortened, to leave room for the tabs and the account menu. */
.shell > header > .brand { flex: 0 1 auto; min-width: 0; margin-inline-start: 0 }
.shell > header > nav { flex-shrink: 0 }
.brand span, .account-name { overflow: hidden; text-overflow: ellipsis; white-space: nowrap }
.account-name { max-width: 12rem }

@media (width < 60rem) {
  .account-name { display: none }
}

.segmented { flex-wrap: wrap; max-width: 100% }

@media (width < 22.5rem) {
  .shell > header { column-gap: 0.5rem }
  .segmented button { padding-inline: 0.4rem }
}

.narrow form { max-width: none }
.form-dialog { width: 30rem }
.form-dialog [role=option] { white-space: normal }

.sign-in { width: 100%; max-width: 24rem; margin-inline: auto }
.sign-in button { width: 100% }
.signed-out { visibility: hidden }
.sign-in-again { width: 26rem; border: 0; background: none; box-shadow: none }
.sign-in-again[open] { display: grid; gap: 1rem }
.sign-in-again > .row { order: -1 }
.sign-in-again::backdrop { background: var(--background) }
fieldset[name=code] { display: contents }
