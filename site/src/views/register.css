.wording { font-size: 1.1rem; font-weight: 400; white-space: normal }
.brief, button { overflow-wrap: normal }
