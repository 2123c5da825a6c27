<path class='trail' transform='translate(-190) scale(2.5)' d='M0 -1.6H7'/>
<text x='-164'>bar's trail</text>
<g transform='translate(33 -4) scale(2.4)'><circle class='weight' r='2.8'/>
<path class='ink' d='M-2.8 0H2.8A2.8 2.8 0 0 1 0 2.8V-2.8A2.8 2.8 0 0 0 -2.8 0Z'/></g>
<text x='48'>center of weight</text>
<circle class='ring bold' cx='-181' cy='16' r='6'/>
<text x='-164' y='20'>joint that limits the depth</text>
<circle class='ring faint' cx='33' cy='16' r='6'/>
<text x='48' y='20'>other joint at its limit</text>
<g class='lever hip' transform='translate(-190 42) scale(1.5)'><line x2='10'/>
<path transform='translate(10) scale(1 -1)' d='M0 -1L3 4.5H1V9H-1V4.5H-3Z'/></g>
<text x='-164' y='40'>hip's lever arm, to the line of the weight above it</text>
<g class='lever knee' transform='translate(-190 62) scale(1.5)'><line x2='10'/>
<path transform='translate(10) scale(1 -1)' d='M0 -1L3 4.5H1V9H-1V4.5H-3Z'/></g>
<text x='-164' y='60'>knee's lever arm, to the line of the weight above it</text>
