h2 { margin-inline-end: auto }
.label { display: inline-block; min-width: 8rem; font-weight: 500; white-space: normal; overflow-wrap: anywhere }
.period small { display: block }
