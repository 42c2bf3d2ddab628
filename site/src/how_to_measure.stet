// The instructions for measuring, and their diagram.

pub view HowToMeasure() {
  <p class="hint">
    "Hang two trial lines near the doors, on a line parallel to the sills. At each landing, "
    "measure square from them to the walls, in whole millimeters. Each side wall is taken to be "
    "square to the line from T1 to T2."
  </p>
  <svg
    class="legend"
    viewBox="0 0 200 150"
    role="img"
    aria-label="T1 hangs on the left as you look in from the landing, and T2 on the right."
  >
    <path d="M75 130H1V1H199V130H125"/>
    <path class="tape" d="M1 100H50M150 100H199M50 1V130M150 1V130"/>
    <circle cx="50" cy="100" r="2.5"/>
    <circle cx="150" cy="100" r="2.5"/>
    <text x="64" y="103">"T1"</text>
    <text x="136" y="103">"T2"</text>
    <text x="25" y="94">"left"</text>
    <text x="175" y="94">"right"</text>
    <text x="100" y="16">"back"</text>
    <text x="100" y="133">"front"</text>
  </svg>
}
