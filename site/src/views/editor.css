.editor { display: flex; flex-direction: column; height: 100%; background: var(--card) }

/* The field grows with its text and this box scrolls, so the flags stay beside their lines. */
.text {
  --line-height: 20px; --top: 8px; --code-min-height: 100cqh;
  container-type: size; display: grid; grid-template-columns: minmax(0, 1fr) 28px;
  flex: 3; min-height: 0; overflow-y: auto;
}
.text :global(.viewer-frame) { min-height: max-content; border: 0; border-radius: 0; outline: none; box-shadow: none; background: none }
.text :global(.code-field) { line-height: var(--line-height); outline: none }
.text :global(textarea) { outline: none; box-shadow: none }
.text :global(.is-marked) {
  color: light-dark(#b01c14, #ff9a8e); background: light-dark(#ffe3de, #4a1d20);
  text-decoration: underline; text-underline-offset: 4px;
}
.mistaken :global(.is-marked) { background: none; text-decoration: underline wavy }

.flags { position: relative }
.flag {
  position: absolute; top: calc(var(--top) + (var(--line) - 1) * var(--line-height));
  display: grid; place-items: center; width: 24px; height: var(--line-height); color: var(--tone);
}
.flag.is-overloaded :global(svg) { fill: currentColor }

.outcome { flex: 2; min-height: 0; overflow-y: auto; border-top: 1px solid var(--border); background: var(--background) }
.mistake { display: flex; align-items: baseline; gap: 12px; margin: 0; padding: 16px }
.mistake button { flex: none; font-weight: 600 }

.cold {
  position: sticky; top: 0; z-index: 1; display: flex; align-items: center; gap: 10px; padding: 8px 16px;
  border-bottom: 1px solid var(--border); background: light-dark(#eaf4fd, #142438);
}
.cold input { flex: 1; min-width: 0 }
.cold output { min-width: 3.6em; font-weight: 600; text-align: right }

@media (max-width: 860px) {
  .editor { height: auto; border-top: 1px solid var(--border) }
  .text { flex: none; height: 50dvh }
  .outcome { flex: none; min-height: 40dvh }
}
