p { margin-bottom: 0.8rem; }
b { color: var(--amber); }
ol, ul { display: grid; gap: 0.45rem; margin: 0; padding-inline-start: 1.1rem; }
li { margin: 0; }

.species { display: grid; grid-template-columns: repeat(auto-fit, minmax(11rem, 1fr)); gap: 0.8rem; }
figure { margin: 0; }
figcaption { margin-top: 0.3rem; font-size: 0.85rem; color: inherit; }
canvas { display: block; width: 100%; height: auto; border-radius: 10px; background: #c4c380; }
