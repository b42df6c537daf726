.narrator {
  display: flex;
  align-items: center;
  gap: 0.5rem 0.75rem;
  min-height: 4.25rem;
  padding: 0.5rem 0.9rem;
  border-radius: 0 0 16px 16px;
  background: var(--night);
}

.narrator p {
  flex: 1;
  margin: 0;
  color: var(--paper);
  font: 1.35rem / 1.2 var(--font-story);
}

.narrator button {
  min-height: 2.6rem;
  border: 1px solid #fffaee66;
  background: none;
  color: var(--paper);
  outline-color: white;
}

.narrator .icon { width: 2.6rem; margin-right: auto; border-radius: 50% }

.narrator .next {
  padding-inline: 1.4rem;
  border-color: var(--sun);
  background: var(--sun);
  color: var(--night);
  font: 700 1.05rem var(--font-heading);
}

@media (max-width: 820px) {
  .narrator { flex-wrap: wrap; justify-content: end; align-content: start; min-height: 8.2rem; padding: 0.6rem 0.9rem }
  .narrator p { order: -1; flex-basis: 100%; min-height: 3.6em; font-size: 1.08rem }
}
