<svg xmlns="http://www.w3.org/2000/svg" width="800" height="1058" viewBox="0 0 8000 10580" stroke-linecap="round" stroke-linejoin="round">
<title>Cloth from Cracking Mugs</title>
<defs>
<g id="mug0">
<defs></defs>
<rect x="-40" y="-40" width="12080" height="4080" fill="#f8eed6"/>

</g>
<g id="mug1">
<defs></defs>
<rect x="-40" y="-40" width="12080" height="780" fill="#b8172f"/>

</g>
</defs>
<svg y="770" width="8000" height="4040"><use href="#mug0" transform="matrix(1 0 0 1 -4000 0)" opacity="0.999"/></svg>
<svg y="4770" width="8000" height="740"><use href="#mug1" transform="matrix(1 0 0 1 -4000 0)" opacity="0.999"/></svg>
<svg y="5470" width="8000" height="4040"><use href="#mug0" transform="matrix(1 0 0 1 -4000 0)" opacity="0.999"/></svg>
<svg y="9470" width="8000" height="740"><use href="#mug1" transform="matrix(1 0 0 1 -4000 0)" opacity="0.999"/></svg>
<g><rect width="8000" height="770" fill="#f8eed6"/><circle cx="320" cy="250" r="80" fill="#1b2563"/><circle cx="530" cy="250" r="80" fill="#f5a915"/><circle cx="740" cy="250" r="80" fill="#b8172f"/>
<g font-family="DejaVu Sans Mono, Menlo, Consolas, monospace" font-size="190" font-weight="bold" fill="#1b2563">
<text x="930" y="316">CLOTH FROM CRACKING MUGS · GUARANTEED REAL ACCIDENTS ·</text>
<text x="930" y="582">SEED 1</text>
</g></g>
<g transform="translate(0 10170)"><rect width="8000" height="410" fill="#f8eed6"/>
<g font-family="DejaVu Sans Mono, Menlo, Consolas, monospace" font-size="125" font-weight="bold" fill="#1b2563">
<text x="240" y="225">Nothing went wrong. The potter is suspicious.</text>
</g></g>
</svg>
