.stacked { display: grid; grid-template: auto minmax(0, 1fr) / minmax(0, 1fr); height: 100%; }
.stacked > .segmented { display: flex; margin: 0.4rem 0.75rem; width: auto; }
.stacked > .segmented button { flex: 1; }
