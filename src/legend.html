<g class='legend'>
<path class='trail' transform='translate(-186) scale(2.5)' d='M0 -1.6H7'/>
<text x='-162'>bar's trail</text>
<g transform='translate(-72 -4) scale(2.4)'><circle class='weight' r='2.8'/>
<path class='ink' d='M-2.8 0H2.8A2.8 2.8 0 0 1 0 2.8V-2.8A2.8 2.8 0 0 0 -2.8 0Z'/></g>
<text x='-59'>center of weight</text>
<circle class='ring' cx='68' cy='-4' r='6' stroke-width='2.5'/>
<text x='82'>joint at its limit</text>
</g>
