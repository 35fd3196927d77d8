.notes { display: flex; flex-direction: column; height: 100%; background: var(--card); --background: var(--card); }
.notes :global([role="tablist"]) { flex: none; margin: 0; padding: 0 1rem; overflow-x: auto; }
.notes :global([role="tabpanel"]) { flex: 1; min-height: 0; margin: 0; padding: 0.3rem 1rem 1rem; overflow: auto; }

@media (max-width: 500px) {
  .notes :global([role="tablist"]) { justify-content: space-between; gap: 0.4rem; font-size: 0.9rem; }
}
