.manifest { display: grid; grid-template-columns: 1fr 19rem; gap: 0 2rem; align-items: start }

h2 { margin: 1.2rem 0 0.6rem; font: 700 1.05rem var(--font-heading) }
h3 { margin: 0; font: 700 1rem / 1.2 var(--font-story) }
p { margin: 0 }

ul {
  display: grid;
  grid-template-columns: repeat(auto-fill, minmax(10.5rem, 1fr));
  gap: 0.6rem;
  margin: 0;
  padding: 0;
}

.passenger, .piece {
  display: grid;
  grid-template: auto 1fr auto / 2.5rem 1fr;
  gap: 0.4rem;
  margin: 0;
  padding: 0.6rem;
  border: 2px solid #efe2bd;
  border-radius: 14px;
  background: white;
  font-size: 0.83rem;
  line-height: 1.35;
}

.piece { grid-template-rows: 1fr auto }
.passenger > div, .piece > div, .piece > svg { align-self: center }
.acting { border-color: var(--pink) }
.called, .tag { color: var(--pink-deep); font: italic 0.82rem / 1.2 var(--font-story) }
.tag { color: var(--blue-deep) }
.rule, .note, .load { grid-column: 1 / -1 }
.rule b { padding: 0 0.4em; border-radius: 5px; background: var(--sky); font-family: var(--font-story) }
.load { padding-top: 0.4rem; border-top: 1px dashed var(--blue-tint); color: var(--blue-deep) }

.story { font: 1rem / 1.35 var(--font-story) }
.story ol { margin: 0; padding-left: 1.7rem }
.story li { margin: 0 0 0.35rem }
.story li::marker { color: var(--flame); font-weight: 700 }

@media (max-width: 820px) {
  .manifest { grid-template-columns: 1fr }
}
