small { color: var(--faded); font-size: 0.75rem; line-height: 1.2 }

.shelf { --toy: 2.7rem; display: grid; grid-template-columns: repeat(5, 1fr); margin: 0; padding: 0.4rem; list-style: none }
.shelf li { display: grid; justify-items: center; gap: 0.15rem; margin: 0; padding: 0.3rem 0; border-radius: 8px }
.shelf .next { background: #f3c5521f; box-shadow: inset 0 0 0 1px var(--brass) }
.shelf .won .picture { opacity: 0.3 }
.shelf .won small { color: var(--rider); font-weight: 700 }

.queue { --toy: 1.2rem; position: relative; flex: none; height: 15.6rem; margin: 0 0 -0.4rem; padding: 0; list-style: none }
.queue li {
  position: absolute;
  inset-inline: 0;
  display: flex;
  align-items: center;
  gap: 0.55rem;
  height: 3.5rem;
  margin: 0;
  padding-inline: 0.7rem;
  border: 1px solid var(--edge);
  border-radius: var(--radius);
  background: var(--booth);
  transition: top 0.7s ease-in-out, border-color 0.2s, background 0.2s;
}
.queue .active { border-color: var(--rider); background: var(--raised) }

.horse { color: var(--faded) }
.who { display: grid; flex: 1; grid-template-columns: minmax(0, 1fr) }
.who strong { display: flex; align-items: center; gap: 0.2rem; color: var(--rider) }
.figure { display: grid; justify-items: center }
.figure b { font: 700 1.2rem / 1.2 var(--font-heading) }
.iron b { color: #cdd4e2 }
.points b { color: var(--brass) }
.exposed { color: #ff9d7a; font-weight: 700 }
.total { min-width: 1.7rem }
