.masthead, main {
  box-sizing: border-box;
  max-width: 68rem;
  margin-inline: auto;
  padding-inline: clamp(0.9rem, 3vw, 2rem);
}

.masthead {
  display: flex;
  flex-wrap: wrap;
  align-items: center;
  justify-content: space-between;
  gap: 0.5rem 1.5rem;
  padding-block: 1.1rem;
}

.brand { display: flex; align-items: center; gap: 0.6rem; color: inherit; text-decoration: none; }
.brand img { width: 2rem; height: 2rem; }
h1 { margin: 0; font-size: 1.1rem; }

main { padding-bottom: 4rem; }

.unreadable {
  display: flex;
  flex-wrap: wrap;
  align-items: center;
  justify-content: space-between;
  gap: 0.5rem 1rem;
  margin-bottom: 1rem;
}
