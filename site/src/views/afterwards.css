.afterwards { margin-block-end: 1rem; padding: 1rem 1.1rem; }

.following {
  display: flex;
  flex-wrap: wrap;
  align-items: center;
  justify-content: space-between;
  gap: 0.4rem 1rem;
  margin-block-start: 0.6rem;
}

.following .alert { flex: 100%; margin: 0; }

@media (width < 40rem) {
  .following .segmented { display: flex; flex: 100%; }
  .following button { flex: 1; height: auto; padding: 0.3rem; white-space: normal; }
}
