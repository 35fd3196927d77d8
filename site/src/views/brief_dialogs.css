.letter-dialog { width: 42rem; }
textarea { min-height: 13rem; max-height: 40dvh; font: 1.02rem/1.5 var(--font-letter); }
