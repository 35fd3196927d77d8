.handover { width: 60rem; --background: var(--popover); }
header { display: flex; flex-wrap: wrap; align-items: start; justify-content: space-between; gap: 0.75rem; }
h2 { margin: 0; font: 700 1.6rem var(--font-letter); overflow-wrap: anywhere; }
h3 { margin: 0.5rem 0 0; font: 700 1.2rem var(--font-letter); }
.actions { display: flex; gap: 0.4rem; }

/* Here the diagram is only a picture. */
figure { margin: 0; pointer-events: none; break-inside: avoid; }
figure :global(.diagram) { max-width: 100%; height: auto; margin: 0 auto; print-color-adjust: exact; }

ol { margin: 0.5rem 0 0; font: 1.05rem/1.5 var(--font-letter); }
li { break-inside: avoid; }
li p { margin: 0; font-size: 0.95rem; }

@media print {
  .handover { width: auto; }
  .actions { display: none; }
}
