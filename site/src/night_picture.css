.water {
  --timber: #a9835a;
  display: flex;
  flex-wrap: wrap;
  gap: 1.25rem 2rem;
  padding: 1.1rem 1.25rem 1.4rem;
  border-radius: var(--radius);
  background: linear-gradient(var(--deep-water), #164b7a);
  color: white;
  print-color-adjust: exact;
}

figure { display: grid; align-content: start; gap: 0.5rem; margin: 0 }
figcaption { margin: 0; color: #d3e4f3; font-size: 0.85rem }
.slips { display: flex; flex-wrap: wrap; row-gap: 0.75rem }

/* Each slip has the pontoon along its top and a finger on each side. */
.slip {
  display: grid;
  place-items: center;
  width: 2.9rem;
  height: 3.2rem;
  margin-inline-end: -3px;
  border: solid var(--timber);
  border-width: 7px 3px 0;
}

.slip :global(svg) { width: 1.7rem; height: 1.7rem; stroke-width: 1.6 }
.vacated .slip { color: var(--brass) }
.adrift .slip { border-color: transparent; color: #9db9d2 }
