<svg xmlns="http://www.w3.org/2000/svg" width="100mm" height="129.5mm" viewBox="0 0 4000 5180" stroke-linecap="round" stroke-linejoin="round">
<title>Plain</title>
<defs>
<g id="mug0">
<defs></defs>
<rect x="-40" y="-40" width="8080" height="1580" fill="#f5a915"/>

</g>
<g id="mug1">
<defs></defs>
<rect x="-40" y="-40" width="8080" height="780" fill="#f5a915"/>

</g>
<g id="mug2">
<defs></defs>
<rect x="-40" y="-40" width="8080" height="780" fill="#1b2563"/>

</g>
</defs>
<svg y="770" width="4000" height="1540"><use href="#mug0" transform="matrix(1 0 0 1 -4000 0)" opacity="0.999"/></svg>
<svg y="2270" width="4000" height="740"><use href="#mug1" transform="matrix(1 0 0 1 -4000 0)" opacity="0.999"/></svg>
<svg y="2970" width="4000" height="740"><use href="#mug2" transform="matrix(1 0 0 1 -4000 0)" opacity="0.999"/></svg>
<svg y="3670" width="4000" height="1140"><use href="#mug0" transform="matrix(1 0 0 1 -4000 0)" opacity="0.999"/></svg>
<g><rect width="4000" height="770" fill="#f8eed6"/><circle cx="320" cy="250" r="80" fill="#1b2563"/><circle cx="530" cy="250" r="80" fill="#f5a915"/><circle cx="740" cy="250" r="80" fill="#b8172f"/>
<g font-family="DejaVu Sans Mono, Menlo, Consolas, monospace" font-size="190" font-weight="bold" fill="#1b2563">
<text x="930" y="316">PLAIN · GUARANTEED REAL</text>
<text x="930" y="582">ACCIDENTS · SEED 1</text>
</g></g>
<g transform="translate(0 4770)"><rect width="4000" height="410" fill="#f8eed6"/>
<g font-family="DejaVu Sans Mono, Menlo, Consolas, monospace" font-size="125" font-weight="bold" fill="#1b2563">
<text x="240" y="225">[1] In went cream, all round.</text>
</g></g>
</svg>
