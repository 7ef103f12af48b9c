// The chef's view, drawn as a beam of light, with a line to each mistake that's feeding him.
import ./beam
import ./kitchen { Block, Mistake }
import ./sight { Gaze }

pub view Beam(gaze: Gaze, blocks: List<Block>, is_angry: Bool) {
  <g class="beam" class.angry={is_angry} transform="translate({gaze.eye.x} {-gaze.eye.y})">
    <radialGradient id="beam-light" gradientUnits="userSpaceOnUse" cx="0" cy="0" r="900">
      <stop offset="0" stop-opacity="0.7"/>
      <stop offset="1" stop-opacity="0.16"/>
    </radialGradient>
    <polygon fill="url(#beam-light)" points={beam.svg_points(beam.outline(gaze, blocks))}/>
  </g>
}

pub view Glare(gaze: Gaze, mistake: Mistake) {
  live target = mistake.center()

  <g class="glare">
    <line
      x1={@target.x}
      y1={-@target.y}
      x2={gaze.eye.x}
      y2={-gaze.eye.y}
      stroke-width={2 + 2 * mistake.dish.severity.rank}
    />
    <text x={@target.x} y={-@target.y - 72}>"+{mistake.dish.severity.anger} psi/s"</text>
  </g>
}
