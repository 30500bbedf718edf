.welcome {
  display: grid;
  align-content: start;
  gap: 2rem 3rem;
  width: 100%;
  max-width: 74rem;
  margin-inline: auto;
  padding: clamp(1.5rem, 6vw, 4.5rem) clamp(1rem, 3vw, 1.5rem);
}

h1 { font-size: clamp(1.8rem, 4.5vw, 3rem); line-height: 1.1 }
.pitch p { max-width: 36rem; margin-top: 1rem; color: var(--muted-foreground); font-size: 1.1rem }

figure { display: grid; grid-template-columns: repeat(auto-fit, minmax(min(19rem, 100%), 1fr)); gap: 1rem; margin: 0 }
figcaption { grid-column: 1 / -1 }

@media (width >= 60rem) {
  .welcome { grid-template-columns: 1fr 22rem }
  .entrance { grid-area: 1 / 2 / span 2; align-self: start }
}
