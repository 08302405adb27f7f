.masthead {
  display: flex;
  flex-wrap: wrap;
  align-items: center;
  gap: 0.5rem 2.5rem;
  padding: 1.15rem var(--margin) 0.7rem;
  color: var(--foreground);
  /* The stripes along the top are a clapperboard's. */
  background:
    repeating-linear-gradient(120deg, #f3ede2 0 22px, #1c1916 22.5px 44px, #f3ede2 44.5px) top / 100% 7px no-repeat,
    #1c1916;
}

hgroup { flex: 1 1 10rem; min-width: 0; gap: 0 }
hgroup p { margin: 0; font-size: 0.7rem; letter-spacing: 0.12em; text-transform: uppercase; color: #d9b56b }
h1 { margin: 0; font-size: 1.7rem; line-height: 1.15; overflow-wrap: anywhere }
.tools { display: flex }

/* The total stays in sight while a cue far down the board is moved. */
@media (min-width: 60rem) and (min-height: 40rem) {
  .masthead { position: sticky; top: 0; z-index: 5 }
}

@media (max-width: 60rem) {
  .masthead { column-gap: 0.5rem }
  .masthead :global(.summary) { order: 1; width: 100% }
}

@media (max-width: 30rem) {
  hgroup p { font-size: 0.6rem; letter-spacing: 0.06em }
  h1 { font-size: 1.4rem }
}

@media print { .masthead { display: none } }
