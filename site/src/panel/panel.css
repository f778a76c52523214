.panel { grid-area: panel; display: flex; flex-direction: column; gap: 1.1rem; padding: 1.25rem; overflow-y: auto; background: var(--panel); border-right: 1px solid var(--line); }
h1 { font: 600 1.6rem/1.1 Georgia, "Times New Roman", serif; margin-bottom: 0.45rem; }
p { margin: 0; }

.timekeeper { display: flex; align-items: center; justify-content: space-between; }
.timekeeper strong { font-size: 1.2rem; margin-right: 0.5rem; }

.headline { display: flex; align-items: center; gap: 0.8rem; line-height: 1.25; }
.headline strong { min-width: 2.3em; font-size: 3rem; line-height: 1; letter-spacing: -0.03em; color: var(--orange); }
.mix { display: flex; gap: 2px; height: 8px; margin: 0.7rem 0; border-radius: 4px; overflow: hidden; }
.key { margin: 0; padding: 0; list-style: none; }
.key li { display: flex; align-items: center; gap: 0.55rem; margin: 0.1rem 0; }
.key i { width: 14px; height: 7px; border-radius: 2.5px; }
.key b { margin-left: auto; font-weight: 600; }
.circling { background: var(--orange); }
.visiting { background: #e8ebf2; }
.through { background: var(--blue); }
.parked { background: #8b909c; }
