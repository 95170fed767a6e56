<svg xmlns='http://www.w3.org/2000/svg' width='822' height='301' viewBox='-410 -135 822 301' font-family='monospace'>
<rect x='-410' y='-135' width='822' height='301' fill='#070a14'/>
<path fill='#141b33' d='M0 -2h2v4h-2zM-2 0h2v2h-2zM0 2h6v2h-6zM4 -2h2v2h-2zM-2 -4h6v2h-6zM-4 -2h2v2h-2zM-4 2h2v4h-2zM-2 4h2v2h-2zM2 4h4v2h-4z'/>
<path fill='none' stroke='#ff5c7a' stroke-width='1.5' d='M-2.36 2.24L-6.36 -1.76A3.25 3.25 0 0 1 -1.76 -6.36L2.24 -2.36A3.25 3.25 0 0 1 -2.36 2.24z'/>
<path fill='none' stroke='#ff5c7a' stroke-width='0.75' d='M-7.15 -6.62L-28.37 -27.84A0.375 0.375 0 0 1 -27.84 -28.37L-6.62 -7.15A0.375 0.375 0 0 1 -7.15 -6.62z'/>
<path fill='#141b33' d='M0 0h2v2h-2z'/>
<path fill='#ffe9a8' d='M2 -2h2v4h-2zM-2 -2h2v2h-2zM-2 2h2v2h-2zM4 0h2v2h-2zM4 -4h2v2h-2zM-4 -4h2v2h-2zM-4 0h2v2h-2zM0 4h2v2h-2z'/>
<rect x='-42' y='-42' width='26' height='26' fill='#ff5c7a'/>
<rect x='-117' y='34' width='14' height='14' fill='#ffe9a8'/>
<rect x='-9' y='34' width='14' height='14' fill='#141b33'/>
<text x='-34' y='-22' textLength='10' font-size='18' fill='#070a14'>1</text>
<text x='-231' y='-74' textLength='465' font-size='27' fill='#f1f3fa'>1 to 25 in a square spiral</text>
<text x='-95' y='48' textLength='58' font-size='18' fill='#aab4d0'>prime</text>
<text x='13' y='48' textLength='106' font-size='18' fill='#aab4d0'>not prime</text>
<text x='-370' y='94' textLength='10' font-size='18' fill='#aab4d0'>#</text>
<text x='-332' y='94' textLength='82' font-size='18' fill='#aab4d0'>Formula</text>
<text x='-222' y='94' textLength='10' font-size='18' fill='#aab4d0'>n</text>
<text x='-124' y='94' textLength='106' font-size='18' fill='#aab4d0'>Direction</text>
<text x='10' y='94' textLength='70' font-size='18' fill='#aab4d0'>Primes</text>
<text x='108' y='94' textLength='94' font-size='18' fill='#aab4d0'>Richness</text>
<text x='278' y='94' textLength='94' font-size='18' fill='#aab4d0'>Surprise</text>
<text x='-370' y='122' textLength='10' font-size='18' fill='#ff5c7a'>1</text>
<text x='-332' y='122' textLength='82' font-size='18' fill='#ff5c7a'>4n² + 1</text>
<text x='-222' y='122' textLength='70' font-size='18' fill='#ff5c7a'>0 to 2</text>
<text x='-124' y='122' textLength='82' font-size='18' fill='#ff5c7a'>up-left</text>
<text x='10' y='122' textLength='70' font-size='18' fill='#ff5c7a'>2 of 3</text>
<text x='108' y='122' textLength='142' font-size='18' fill='#ff5c7a'>2.05 × usual</text>
<text x='278' y='122' textLength='46' font-size='18' fill='#ff5c7a'>1.04</text>
</svg>
