.plans { display: grid; gap: 0.5rem; }
header { display: flex; align-items: center; justify-content: space-between; }
h2 { margin: 0; font-size: 1rem; font-weight: 600; }
p { margin: 0; }

form { display: grid; grid-template-columns: minmax(0, 1fr) auto; gap: 0.4rem; }
form p { grid-column: 1 / -1; }

ul { display: grid; gap: 0.4rem; margin: 0; padding: 0; list-style: none; }
li { display: grid; grid-template: "picture name name" "picture put delete" / auto minmax(0, 1fr) auto; align-items: center; gap: 0.2rem 0.7rem; margin: 0; padding: 0.5rem; border: 1px solid var(--line); border-radius: 10px; background: var(--backdrop); }
li[aria-current="true"] { border-color: #aab2c5; }
.name { grid-area: name; font-weight: 600; white-space: pre-wrap; overflow-wrap: anywhere; }
.put { grid-area: put; justify-self: start; }
.delete { grid-area: delete; }
.picture { grid-area: picture; }
