.caps { display: inline-flex; gap: 0.85em; vertical-align: middle }

kbd {
  display: inline-block;
  min-width: 2em;
  height: auto;
  padding: 0.2em 0.55em;
  border: 1px solid var(--cap-edge);
  border-bottom-width: 3px;
  border-radius: 0.45em;
  background: var(--cap);
  box-shadow: none;
  color: var(--foreground);
  font: 600 0.875em/1.4 var(--font-sans);
  text-align: center;
  white-space: nowrap;
}

kbd + kbd { position: relative }

kbd + kbd::before {
  content: "+";
  position: absolute;
  right: 100%;
  width: 1.1em;
  color: var(--muted-foreground);
  font-weight: 400;
}

.tape {
  display: flex;
  flex-wrap: wrap;
  align-content: start;
  gap: 0.4rem 1.25rem;
  margin: 0;
  padding: 0;
  list-style: none;
}

li { display: flex; align-items: center; gap: 0.25rem; margin: 0; transition: opacity 0.12s }
li b { color: var(--tone, var(--long)) }
.waiting { opacity: 0.35 }
.typing kbd { font-family: var(--font-typed); white-space: normal; overflow-wrap: anywhere }
