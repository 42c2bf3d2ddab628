const length = 200

// A path with a tick for each millimeter, hanging from y = 0.
pub fn ticks(from: Int, to: Int) -> Text {
  var path = ""
  for mm in from..=to {
    height = if mm % 10 == 0 { 4.0 } else if mm % 5 == 0 { 2.8 } else { 1.6 }
    path.add("M{mm} 0v{height}")
  }

  path
}

expect ticks(9, 11) == "M9 0v1.6M10 0v4M11 0v1.6"

pub view Ruler(x: F64, y: F64) {
  <g transform="translate({x} {y})">
    <path class="ruler" d="M0 0H{length}"/>
    <path class="fine" d={ticks(0, length)}/>
    for mm in 0..=length by 10 { <text class="small middle" x={mm} y="7.5">"{mm}"</text> }
    <text class="small" y="-2.5">
      "This ruler must measure {length} mm. If it doesn't, print again at 100%, or actual size."
    </text>
  </g>
}
