.columns { align-items: start }
.seat-name { display: flex; flex-wrap: wrap; align-items: center; gap: 0.5rem; overflow-wrap: anywhere }

/* The mask punches a hole in each end. */
.ticket {
  display: grid;
  justify-items: center;
  padding: 0.8rem;
  border-radius: 0.4rem;
  color: #3b2600;
  background: #ffd97a;
  mask: radial-gradient(circle at 0 50%, #0000 0.6rem, #000 0.65rem), radial-gradient(circle at 100% 50%, #0000 0.6rem, #000 0.65rem);
  mask-composite: intersect;
}
.ticket small { color: inherit; letter-spacing: 0.2em; text-transform: uppercase }
.ticket b { font: 700 1.8rem var(--font-mono, monospace); letter-spacing: 0.15em; user-select: all }
