.letters { --gap: 0.25rem; }
.letters button { font-size: 1.1rem; }
