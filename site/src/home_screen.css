.neighborhood {
  display: flex;
  align-items: center;
  justify-content: space-between;
  color: inherit;
  text-decoration: none;
}

.neighborhood:hover { border-color: var(--primary) }
