.room {
  display: grid;
  align-content: center;
  gap: 1rem;
  min-height: 100dvh;
  padding: 1rem 5vw;
  font-size: 0.85rem;
}

h1 { font-size: 1.1rem; font-weight: 400; text-align: center }
p { font-size: 2rem; text-align: center }
