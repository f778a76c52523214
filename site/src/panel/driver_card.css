.driver { display: flex; flex-direction: column; flex-shrink: 0; gap: 0.3rem; min-height: 13.8rem; padding: 0.6rem 0.8rem; border: 1px solid var(--line); border-radius: 10px; background: var(--backdrop); }
header { display: flex; align-items: center; justify-content: space-between; }
h2 { margin: 0; font: 600 1.2rem Georgia, serif; }
p { margin: 0; line-height: 1.35; }
.thought { font: italic 1.05rem/1.3 Georgia, serif; color: #ffe066; }
ul { display: flex; flex-wrap: wrap; gap: 0 0.8rem; margin: auto 0 0; padding: 0; list-style: none; font-size: 0.85rem; }
li { margin: 0; }
li::before { content: ""; display: inline-block; width: 12px; height: 7px; margin-right: 4px; border-radius: 2.5px; }
.door::before { width: 8px; height: 8px; border-radius: 50%; background: #ffe066; }
.reach::before { width: 16px; height: 2px; vertical-align: middle; background: #ffe066; }
.taken::before { background: #8b93a7; }
.usable::before { background: #5cf29a; }
.far::before { background: #2f6fe0; }
.dear::before { background: #ff5c9e; }
