<style>
body { font: 16px/1.5 Georgia, serif; color: #1c1c1c; max-width: 66rem; margin: 2rem auto; padding: 0 1rem; }
h1, h2, .key, .warning, .speaker { font-family: system-ui, sans-serif; }
h1 { font-size: 1.5rem; }
h2 { font-size: .9rem; grid-column: 1 / -1; margin: 0; }
section { display: grid; grid-template-columns: 2fr 3fr; gap: 0 2rem; padding: 1rem 0; border-top: 1px solid #bbb; break-inside: avoid; overflow-wrap: anywhere; }
p { margin: .5rem 0; }
q { quotes: none; color: #1c1c1c; font-size: 1.15rem; }
.article, .source, .key { color: #5f5f5f; }
.key, .warning { font-size: .9rem; }
.speaker { font-size: .8rem; font-weight: 600; }
.warning { color: #a31515; font-weight: 600; border-left: 3px solid; padding-left: .6rem; }
small { display: block; font: .7rem system-ui, sans-serif; }
mark { background: #fff0a8; color: #1c1c1c; font-weight: 600; }
del { color: #a31515; }
</style>
