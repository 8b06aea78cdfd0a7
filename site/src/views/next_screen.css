.starting-point {
  display: flex;
  flex-wrap: wrap;
  gap: 0.5rem 1.5rem;
  align-items: center;
  justify-content: space-between;
  padding-bottom: 1rem;
  border-bottom: 1px solid var(--rule);
}

.starting-point label:only-child { margin-inline-start: auto }

.way-in { display: grid; gap: 0.5rem; justify-items: start; margin-top: 0.5rem }

label { display: flex; gap: 0.6rem; align-items: center; font-size: 1em }
select { width: auto; min-width: 0; font-size: 1em }
