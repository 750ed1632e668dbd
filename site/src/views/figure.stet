// The visitor himself, standing on the origin of an SVG drawing.

pub table Mood | mouth: Literal {
  pondering    | "M-4 -55Q2 -57 8 -56"
  confident    | "M-7 -58Q2 -49 11 -58"
  startled     | "M-2 -55a4 5 0 1 0 8 0a4 5 0 1 0 -8 0"
  sheepish     | "M-7 -54q3 -4 6 0t6 0t6 0"
  delighted    | "M-9 -59Q2 -42 13 -59Z"
}

pub view Figure(mood: Mood) {
  <g class="figure mood-{mood.name}">
    <path class="limb leg" d="M-6 -18V-3"/>
    <path class="shoe" d="M-11 0q0 -6 6 -6t9 6z"/>
    <g class="hopping-leg">
      <path class="limb" d="M7 -18V-3"/>
      <path class="shoe" d="M2 0q0 -6 6 -6t10 6z"/>
    </g>
    <Umbrella/>
    <path class="coat" d="M-14 -46Q-22 -26 -27 -9L-12 -16H13Q22 -28 14 -46Z"/>
    <path class="shirt" d="M-6 -46L2 -24L10 -46Z"/>
    <path class="limb waving-arm" d="M13 -39Q25 -36 27 -26"/>
    <ellipse class="skin" cx="1" cy="-67" rx="26" ry="22"/>
    <path class="bow-tie" d="M2 -43l-9 -5v10zM2 -43l9 -5v10z"/>
    <Face mood={mood}/>
    <path class="antennae" d="M-15 -84Q-27 -94 -28 -108M17 -84Q29 -94 30 -108"/>
    <circle class="bulb" cx="-28" cy="-110" r="4"/>
    <circle class="bulb" cx="30" cy="-110" r="4"/>
    <g class="hat">
      <path class="felt" d="M-14 -88C-16 -114 18 -114 16 -88Z"/>
      <path class="band" d="M-14 -92H16"/>
      <path class="brim" d="M-21 -89Q1 -83 23 -89"/>
    </g>
  </g>
}

view Face(mood: Mood) {
  <circle class="cheek" cx="-16" cy="-59" r="4"/>
  <circle class="cheek" cx="20" cy="-59" r="4"/>
  <g class="eyes">
    for (x, y) in [(-12, -70), (2, -75), (16, -70)] key x {
      <circle class="eye" cx={x} cy={y} r="6"/>
      <circle class="pupil" cx={x} cy={y} r="2.6"/>
    }
  </g>
  <path class="monocle" d="M8.5 -70a7.5 7.5 0 1 0 0 -.1M23 -66Q28 -50 15 -40"/>
  <path class="mouth" d={mood.mouth}/>
}

view Umbrella() {
  <g class="umbrella">
    <path class="limb" d="M-13 -39Q-24 -38 -32 -33"/>
    <path class="handle" d="M-36 -1L-33 -38q1 -7 -5 -7t-5 5"/>
    <path class="canopy" d="M-36 -4L-39 -27L-34 -24L-29 -27Z"/>
  </g>
}
