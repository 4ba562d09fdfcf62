import random
import ../physics/vector { Vector }
import ../rules/outline { Curve }
import ../rules/pots { Form, Pot }
import ./drawing { coordinates }

// A frame that any pot fits in, with its foot in the middle of the bottom edge.
pub const frame_width = 32.0
pub const frame_height = 31.0
pub const view_box: Text = "{-frame_width / 2.0} {-frame_height} {frame_width} {frame_height}"

pub view Shelves(on_shelves: [Pot]) {
  <defs>
    <linearGradient id="roundness">
      <stop offset="0" stop-color="#1a0603" stop-opacity="0.45"/>
      <stop offset="0.16" stop-color="#fff" stop-opacity="0"/>
      <stop offset="0.3" stop-color="#fff" stop-opacity="0.34"/>
      <stop offset="0.42" stop-color="#fff" stop-opacity="0"/>
      <stop offset="0.5" stop-color="#1a0603" stop-opacity="0"/>
      <stop offset="0.88" stop-color="#1a0603" stop-opacity="0.5"/>
      <stop offset="1" stop-color="#ff9a3c" stop-opacity="0.5"/>
    </linearGradient>
    for form in Form.all {
      <clipPath id="form-{Int(form)}"><path d={silhouette(form)}/></clipPath>
    }
  </defs>
  <path d="M-1.5 0v-72h3v72zM-51 0v-72h3v72zM48 0v-72h3v72z" fill="#5c2713"/>
  for i, shelf in pots.shelves key i {
    <rect x="-52" y={shelf.y} width="104" height="2.6" fill="#3a180e"/>
    <rect x="-52" y={shelf.y} width="104" height="0.5" fill="#e8a160"/>
  }
  <g class="shelves">
    for pot in on_shelves key pot.form {
      <g class="pot" transform="translate({coordinates(pot.foot)})"><Vessel pot={pot}/></g>
    }
  </g>
}

// Draws a pot with its foot at the origin.
pub view Vessel(pot: Pot) {
  body = silhouette(pot.form)

  <path
    d={fittings(pot.form)}
    fill="none"
    stroke={pot.glaze.color}
    stroke-width={outline.fitting_width}
    stroke-linecap="round"
  />
  <path d={lid(pot.form)} fill={pot.glaze.color}/>
  <path d={body} fill={pot.glaze.color}/>
  <path d={drips(pot)} fill={pot.glaze.run} clip-path="url(#form-{Int(pot.form)})"/>
  <path d={body} fill="url(#roundness)" stroke="#24100a" stroke-width="0.25"/>
}

// A pot's outline, in the color and the fill of whatever holds it.
pub view Tracing(form: Form) {
  edge = silhouette(form) + lid(form)

  <g class="tracing" stroke-linecap="round" stroke-linejoin="round">
    <path d={edge + fittings(form)} fill="none" stroke="#1d110c" stroke-width="1.4"/>
    <path
      d={fittings(form)}
      fill="none"
      stroke="currentColor"
      stroke-width={outline.fitting_width}
    />
    <path d={edge} stroke="currentColor" stroke-width="0.6"/>
  </g>
}

fn silhouette(form: Form) -> Text { both_sides(outline.body(form)) }
fn lid(form: Form) -> Text { both_sides(outline.lid(form)) }

fn fittings(form: Form) -> Text {
  outline.fittings(form).map(it => "M{trace_curves([it])}").join("")
}

fn both_sides(right: [Curve]) -> Text {
  if right.is_empty() { return "" }
  left = right.reversed()
    .map(it => Curve { points: it.points.reversed().map(point => Vector(-point.x, point.y)) })
  "M{trace_curves(right)}L{trace_curves(left)}Z"
}

// Each curve begins where the one before it ends.
fn trace_curves(curves: [Curve]) -> Text {
  steps = curves.map(
    it => "{["L", "Q", "C"][it.points.size - 2]}{it.points[1..].map(coordinates).join(" ")}"
  )
  coordinates(curves[0].points[0]) + steps.join("")
}

fn drips(pot: Pot) -> Text {
  var rng = random.new(u64(Int(pot.form) * 100 + Int(pot.glaze)))
  edge = List.filled_by(21, i => {
    run = if i % 2 == 0 { 0.0 } else { rng.float() * 0.34 }
    Vector(1.2 * F64(i - 10), -pot.form.height * (0.7 - run))
  })

  "M{trace_curves(outline.smooth(edge))}V-40H-12Z"
}
