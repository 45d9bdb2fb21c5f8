<text font-size="4.2" font-weight="bold">A bicycle from above</text>
<g transform="translate(12 35)" fill="none" stroke-linecap="round">
<path d="M2,7 A21,21 0 0 1 0,-2" stroke="#c9c4b6" stroke-width="1.3"/>
<path d="M-7.3,7 A29.7,29.7 0 0 1 0,-23" stroke="#c9c4b6" stroke-width="1.3"/>
<path d="M0,-2 V-23" stroke="#c2452d" stroke-width="1"/>
<path d="M0,3 V-7 M-3.5,-19.5 L3.5,-26.5" stroke="#23262d" stroke-width="1.7"/>
<path d="M-5,-25.5 Q-3,-26 0,-23 T2.5,-18" stroke="#6b6f78" stroke-width="0.8"/>
<path d="M0,-13 L1.5,-9 H-1.5 Z" fill="#23262d" stroke="#23262d" stroke-width="0.8" stroke-linejoin="round"/>
<path d="M7,-23 H10 M8.5,-23 V-2 M7,-2 H10" stroke="#6b6f78" stroke-width="0.3"/>
</g>
<g font-size="3.2">
<text x="24" y="13">front wheel</text>
<text x="24" y="23.5">fixed length</text>
<text x="24" y="34">rear wheel</text>
</g>
