h2 { margin: 0 0 0.5rem; }
p { margin: 0; overflow-wrap: anywhere; }
.spinner { margin-right: 0.6rem; vertical-align: middle; }
button { display: block; margin: 1rem 0 0 auto; }

/* Most checks are over before this would be seen. */
.checking, .checking::backdrop { animation: appear 150ms 300ms backwards; }

@keyframes appear { from { opacity: 0; } }
