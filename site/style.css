@import "stet/look";

/* Green is for what is clean, and the orange of a safety vest is for litter. */
@palette { color: #1f7a4d; gray: warm }

:root {
  --radius: 0.7rem;
  --litter: light-dark(#c2500a, #fb9a4b);
  --street-change: light-dark(#3557c4, #93adff);
}

.logo {
  width: 1.75rem;
  height: 1.75rem;
  padding: 0.25rem;
  border-radius: 0.45rem;
  background: var(--primary);
  fill: none;
  stroke: var(--primary-foreground);
  stroke-width: 2.4;
  stroke-linecap: round;
  stroke-linejoin: round;
}

.shell > header > .brand { margin-inline-start: 0 }
.brand span { overflow: hidden; text-overflow: ellipsis; white-space: nowrap }
.narrow form { max-width: none }
.form-dialog { width: 30rem }
.form-dialog [role=option] { white-space: normal }

.sign-in { width: 100%; max-width: 24rem; margin-inline: auto }
.sign-in button { width: 100% }
.signed-out { visibility: hidden }
.sign-in-again { width: 26rem; border: 0; background: none; box-shadow: none }
.sign-in-again[open] { display: grid; gap: 1rem }
.sign-in-again > .row { order: -1 }
.sign-in-again::backdrop { background: var(--background) }
fieldset[name=code] { display: contents }
