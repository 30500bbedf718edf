h2 { margin-inline-end: auto }
.label { display: inline-block; min-width: 8rem; font-weight: 500; white-space: normal }
.period small { display: block }
