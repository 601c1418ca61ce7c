h2 { margin-bottom: 1rem; font-size: 1.3rem }
