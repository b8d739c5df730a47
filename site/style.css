@import "stet/look";

@palette { color: #3d55c5; gray: warm; buttons: ink }

:root {
  --font-heading: "Iowan Old Style", Charter, "Bitstream Charter", Georgia, serif;
  --paper: light-dark(#f7f4ee, #171614);
  --director: light-dark(#3d55c5, #93a6ff);
  --team: light-dark(#b84d0b, #ffa566);
  --agreed: light-dark(#c3bdb1, #57534c);
}

body { min-height: 100dvh; background: var(--paper); }

/* Whatever belongs to one calendar takes its color from --side. */
.side-director { --side: var(--director); }
.side-team { --side: var(--team); }

.page { max-width: 76rem; margin-inline: auto; padding: 1.25rem clamp(0.75rem, 3vw, 2rem) 4rem; }
.page h1 { font-size: 1.35rem; }
.page h3 { font-size: 1.1rem; }
.card { min-width: 0; overflow-wrap: anywhere; }

.masthead, .headline {
  display: flex;
  flex-wrap: wrap;
  align-items: center;
  justify-content: space-between;
  gap: 0.75rem 1.5rem;
}

.headline { margin-block: 1.5rem 1rem; }
.headline hgroup h2 { font-family: var(--font-heading); font-size: 1.9rem; }

.steps {
  display: flex;
  flex-wrap: wrap-reverse;
  align-items: center;
  justify-content: space-between;
  gap: 0.25rem 1rem;
  margin-block-start: 1rem;
  border-block-end: 1px solid var(--border);
}

.steps p { margin: 0; }
.steps [role="tablist"] { margin: 0; border: 0; box-shadow: none; }
.steps [role="tab"] { font-size: 1rem; }

.halves { display: grid; grid-template-columns: repeat(auto-fit, minmax(min(26rem, 100%), 1fr)); gap: 0 1.5rem; }
.halves > * { min-width: 0; }
.events { margin: 0; padding: 0; list-style: none; outline: none; }
dialog.roomy { width: 42rem; max-width: calc(100vw - 1.5rem); }
