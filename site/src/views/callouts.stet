// The patches' letters and the chosen patch's places. These are drawn in the frame's own pixels, so
// they keep their size at any zoom.
import ../state/callouts { Callout }

pub view Callouts() {
  <svg class="callouts" aria-hidden="true">
    for callout in callouts.callouts { <Leader callout={callout}/> }
    for callout in callouts.callouts {
      (x, y) = callout.area.middle()
      area = callout.area
      if callout.letter is none {
        <g class="place">
          <circle cx={callout.x} cy={callout.y} r="4"/>
          <rect x={area.x} y={area.y + 1} width={area.width} height={area.height - 2} rx="4"/>
          // Setting the length keeps the words in their box, whatever the font.
          <text x={x} y={y} textLength={area.width - 10} lengthAdjust="spacingAndGlyphs">
            {callout.text}
          </text>
        </g>
      } else {
        <g class="patch-letter">
          <circle cx={x} cy={y} r={area.width / 2 - 1}/>
          <text x={x} y={y}>{callout.text}</text>
        </g>
      }
    }
  </svg>
}

// A line from the spot to the nearest part of its label.
view Leader(callout: Callout) {
  area = callout.area
  inset = area.height / 2
  x = callout.x.clamp(area.x + inset, area.x + area.width - inset)
  path = "M{callout.x} {callout.y} L{x} {area.y + inset}"

  <path class="halo" d={path}/>
  <path class="leader" d={path}/>
}
