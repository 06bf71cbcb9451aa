header {
  display: flex;
  align-items: center;
  justify-content: space-between;
  margin-bottom: 0.75rem;
}

h2 { margin: 0; font-size: 1.5rem; color: var(--brass); }
