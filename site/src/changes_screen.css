.place { display: inline-block; min-width: 8rem; white-space: normal }
.place a { color: inherit; font-weight: 500; text-decoration: none }
.place a:hover { text-decoration: underline }
