.pair { display: grid; grid-template-columns: repeat(2, minmax(0, 1fr)); gap: 0.75rem; width: 100% }

.choice { padding: 0.7rem; border: 1px solid var(--input); border-radius: var(--radius); cursor: pointer }
.choice small { display: block }

.choice:has(:checked) {
  border-color: var(--primary);
  background: color-mix(in srgb, var(--primary) 10%, transparent);
}
