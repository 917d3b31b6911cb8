.welcome {
  display: grid;
  gap: 2rem 4rem;
  align-content: center;
  align-items: center;
  max-width: 68rem;
  min-height: 100dvh;
  margin-inline: auto;
  padding: 2rem 1.25rem;
}
.welcome h1 { font-size: clamp(2rem, 5vw, 3rem) }
.welcome p { font-size: 1.1rem }

@media (min-width: 52rem) { .welcome { grid-template-columns: minmax(0, 1fr) 22rem } }
