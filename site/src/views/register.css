h2 { font-size: 1.5rem }
.wording { font-size: 1.1rem; font-weight: 400; white-space: normal }
.brief, button { overflow-wrap: normal }
