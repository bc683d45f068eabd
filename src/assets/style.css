:root { color-scheme: light dark; --line: #8884; --accent: #2f6fdd; --good: #1f9254; --bad: #d64545; }
body { font: 15px/1.5 system-ui, sans-serif; max-width: 62rem; margin: 0 auto; padding: 0 1rem 3rem; }
header { display: flex; justify-content: space-between; align-items: center; border-bottom: 1px solid var(--line); }
header a { font-weight: 600; color: inherit; text-decoration: none; padding: .8rem 0; }
a { color: var(--accent); }
h1 { font-size: 1.4rem; overflow-wrap: anywhere; }
h2 { font-size: 1.1rem; }
form, nav { display: flex; flex-wrap: wrap; gap: .6rem 1rem; align-items: center; margin: .8rem 0; }
input, select, button { font: inherit; padding: .25rem .6rem; max-width: 18rem; }
progress { width: 100%; height: 1.2rem; accent-color: var(--accent); }
table { width: 100%; border-collapse: collapse; font-variant-numeric: tabular-nums; }
th, td { text-align: left; padding: .3rem .6rem; border-bottom: 1px solid var(--line); }
.call { font-family: ui-monospace, monospace; white-space: pre-wrap; overflow-wrap: anywhere; }
.cut::after { content: "…"; color: #888; }
.good { color: var(--good); }
.bad, #problem { color: var(--bad); }
.quiet { color: #888; }
[hidden] { display: none; }
