.author, .note, a { display: inline-block; min-width: 5rem; white-space: normal }
a { min-width: min(10rem, 12vw); color: inherit; font-weight: 500; text-decoration: none }
a:hover { text-decoration: underline }

/* On a phone each row is a card, where a blank note would leave a label with nothing after it. */
@media (width < 40rem) {
  .reports :global(td:has(.blank)) { display: none }
}
