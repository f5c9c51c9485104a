:root {
  --ink: #2b2722;
  --muted: #6b6258;
  --paper: #fcfaf5;
  --rule: #ddd5c7;
  --original: #2f5d7c;
  --duplicate: #e9b949;
  --gap: #a8352b;
  --gap-fill: #fbe9e6;
}

body {
  max-width: 58rem;
  margin: 0 auto;
  padding: 1.5rem 1rem 4rem;
  background: var(--paper);
  color: var(--ink);
  font: 1rem/1.5 Georgia, serif;
}

a { color: var(--original); }
h1 small { color: var(--muted); font-size: 1rem; font-weight: normal; }
h2 { margin: 2rem 0 0.5rem; font-size: 1.25rem; }
.places { columns: 14rem; padding: 0; list-style: none; }
.note { display: block; color: var(--muted); font-size: 0.85rem; font-weight: normal; }

table { width: 100%; border-collapse: collapse; }
th, td { padding: 0.4rem 0.6rem; border-bottom: 1px solid var(--rule); text-align: left; vertical-align: top; }
thead th { color: var(--muted); font: 0.8rem system-ui, sans-serif; }
tbody th { width: 8rem; }
td p { margin: 0; }
.doubtful, tr:target { background: #f3ecdc; }

.tag { padding: 0.1rem 0.4rem; border-radius: 0.2rem; font: 0.75rem system-ui, sans-serif; }
.tag.original { background: var(--original); color: white; }
.tag.duplicate { background: var(--duplicate); color: var(--ink); }
.tag.gap { background: var(--gap-fill); color: var(--gap); box-shadow: inset 0 0 0 1px; }
