<svg xmlns="http://www.w3.org/2000/svg" width="400" height="290" viewBox="0 0 4000 2900" preserveAspectRatio="none" stroke-linecap="round" stroke-linejoin="round">
<title>Cloth from Cracking Mugs</title>
<desc>Seed 1. Nothing went wrong. The potter is suspicious.</desc>
<defs>
<g id="mug0">
<defs></defs>
<rect x="-40" y="-40" width="8080" height="1580" fill="#b8172f"/>

</g>
<g id="mug1">
<defs></defs>
<rect x="-40" y="-40" width="8080" height="780" fill="#f5a915"/>

</g>
<g id="mug2">
<defs></defs>
<rect x="-40" y="-40" width="8080" height="780" fill="#1b2563"/>

</g>
</defs>
<svg y="0" width="4000" height="1540"><use href="#mug0" transform="matrix(1 0 0 1 -4000 0)" opacity="0.999"/></svg>
<svg y="1500" width="4000" height="740"><use href="#mug1" transform="matrix(1 0 0 1 -4000 0)" opacity="0.999"/></svg>
<svg y="2200" width="4000" height="700"><use href="#mug2" transform="matrix(1 0 0 1 -4000 0)" opacity="0.999"/></svg>
</svg>
