:root {
  --ink: #2b2722;
  --muted: #6b6258;
  --paper: #fcfaf5;
  --rule: #ddd5c7;
  --certain: #4d7350;
  --possible: #b7d3ae;
  --original: #2f5d7c;
  --duplicate: #e9b949;
  --gap: #a8352b;
  --gap-fill: #fbe9e6;
}

body {
  max-width: 58rem;
  margin: 0 auto;
  padding: 1.5rem 1rem 4rem;
  background: var(--paper);
  color: var(--ink);
  font: 1rem/1.5 Georgia, serif;
}

a { color: var(--original); }
h1 small { color: var(--muted); font-size: 1rem; font-weight: normal; }
h2 { margin: 2rem 0 0.5rem; font-size: 1.25rem; }
.places { columns: 14rem; padding: 0; list-style: none; }
.note { display: block; color: var(--muted); font-size: 0.85rem; font-weight: normal; }

table { width: 100%; border-collapse: collapse; }
th, td { padding: 0.4rem 0.6rem; border-bottom: 1px solid var(--rule); text-align: left; vertical-align: top; }
thead th { color: var(--muted); font: 0.8rem system-ui, sans-serif; }
tbody th { width: 8rem; }
td p { margin: 0; }
.doubtful, tr:target { background: #f3ecdc; }

.tag { padding: 0.1rem 0.4rem; border-radius: 0.2rem; font: 0.75rem system-ui, sans-serif; }
.tag.original { background: var(--original); color: white; }
.tag.duplicate { background: var(--duplicate); color: var(--ink); }
.tag.gap { background: var(--gap-fill); color: var(--gap); box-shadow: inset 0 0 0 1px; }
.tag.certain { background: var(--certain); color: white; }
.tag.possible { background: var(--possible); color: var(--ink); }

.timeline { margin: 1.5rem 0.6rem; }
.timeline svg { overflow: visible; font: 13px system-ui, sans-serif; }
.timeline figcaption { margin-top: 0.5rem; }
.timeline line { stroke: var(--rule); }
.timeline text { fill: var(--ink); }
.timeline text.year { fill: var(--muted); text-anchor: middle; }
rect.certain { fill: var(--certain); }
rect.possible { fill: var(--possible); }
rect.original { fill: var(--original); stroke: var(--paper); stroke-width: 0.5; }
rect.duplicate { fill: var(--duplicate); stroke: var(--paper); stroke-width: 0.5; }
rect.gap { fill: var(--gap-fill); stroke: var(--gap); stroke-width: 0.5; }
