/* The first talking books were records, so a recording is a disc that slides out of its sleeve. */
.cover {
  container-type: inline-size;
  position: relative;
  aspect-ratio: 4 / 3;
}

.sleeve {
  position: absolute;
  inset: 0 25% 0 0;
  display: grid;
  grid-template-rows: 22% 36% 42%;
  border-radius: 1.2cqw;
  background: linear-gradient(115deg, #fff2, transparent 40%, #0002), var(--ink);
  box-shadow: 0 2cqw 5cqw #0005;
  color: #fdf6e6;
  text-align: center;
}

.sleeve > div { display: grid; place-items: center; padding-inline: 4cqw }
.band { font-size: 3.6cqw; font-weight: 700; letter-spacing: 0.12em; text-transform: uppercase }

.title {
  background: #fdf6e6;
  color: #241d15;
  font: 700 7.4cqw / 1.05 var(--font-heading);
  text-wrap: balance;
}

.emblem :global(svg) { width: 18cqw; height: 18cqw; stroke-width: 1.2 }

.disc {
  position: absolute;
  inset: 3% 0 3% 29.5%;
  border-radius: 50%;
  background:
    radial-gradient(circle, #e9b44c 0 25%, transparent 25.5%),
    conic-gradient(transparent 30deg, #fff4 55deg, transparent 80deg 210deg, #fff4 235deg, transparent 260deg),
    repeating-radial-gradient(circle, #16130f 0 0.6cqw, #38322a 0.9cqw 1cqw);
}

.disc.missing { border: 2px dashed var(--muted-foreground); background: none }

@media (prefers-reduced-motion: no-preference) {
  .disc:not(.missing) { animation: slide-out 0.8s ease-out }
}

@keyframes slide-out {
  from { transform: translateX(-36%) rotate(-120deg) }
}
