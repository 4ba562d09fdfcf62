import random
import ../physics/vector { Vector }
import ../rules/pots { Form, Pot }
import ./drawing { coordinates }

pub view Shelves(firing: [Pot]) {
  <defs>
    <linearGradient id="roundness">
      <stop offset="0" stop-color="#1a0603" stop-opacity="0.45"/>
      <stop offset="0.16" stop-color="#fff" stop-opacity="0"/>
      <stop offset="0.3" stop-color="#fff" stop-opacity="0.34"/>
      <stop offset="0.42" stop-color="#fff" stop-opacity="0"/>
      <stop offset="0.5" stop-color="#1a0603" stop-opacity="0"/>
      <stop offset="0.88" stop-color="#1a0603" stop-opacity="0.5"/>
      <stop offset="1" stop-color="#ff9a3c" stop-opacity="0.5"/>
    </linearGradient>
    for form in Form.all {
      <clipPath id="form-{Int(form)}"><path d={silhouette(form)}/></clipPath>
    }
  </defs>
  <path d="M-1.5 0v-72h3v72zM-51 0v-72h3v72zM48 0v-72h3v72z" fill="#5c2713"/>
  for i, shelf in pots.shelves key i {
    <rect x="-52" y={shelf.y} width="104" height="2.6" fill="#3a180e"/>
    <rect x="-52" y={shelf.y} width="104" height="0.5" fill="#e8a160"/>
  }
  for pot in firing key pot.form {
    <g transform="translate({coordinates(pot.foot)})"><Vessel pot={pot}/></g>
  }
}

// Draws a pot with its foot at the origin.
pub view Vessel(pot: Pot) {
  body = silhouette(pot.form)

  <path
    d={fittings(pot.form)}
    fill="none"
    stroke={pot.glaze.color}
    stroke-width="1.4"
    stroke-linecap="round"
  />
  <path d={lid(pot.form)} fill={pot.glaze.color}/>
  <path d={body} fill={pot.glaze.color}/>
  <path d={drips(pot)} fill={pot.glaze.run} clip-path="url(#form-{Int(pot.form)})"/>
  <path d={body} fill="url(#roundness)" stroke="#24100a" stroke-width="0.25"/>
}

// These are handles and spouts.
table fittings(form: Form) -> Str {
  :jug     => "M4 -21.5C12 -24 12 -13 7 -10M-4 -23.6l-1.6 -0.8"
  :amphora => "M3 -24C10 -26 9 -20 7 -17M-3 -24C-10 -26 -9 -20 -7 -17"
  :teapot  => "M-5 -11C-8 -24 8 -24 5 -11M-7 -4C-10 -5 -9 -9 -11 -11C-9 -10 -9 -6 -7 -6"
  :mug     => "M4.6 -10.6C10.5 -12 10.5 -3 5 -3.2"
  else     => ""
}

table lid(form: Form) -> Str {
  :crock  => "M-7 -21Q-5 -23.6 -1 -23.8a1.6 1.6 0 1 1 2 0Q5 -23.6 7 -21Z"
  :teapot => "M-4 -13Q-3 -14.6 -0.7 -14.7a1.1 1.1 0 1 1 1.4 0Q3 -14.6 4 -13Z"
  else    => ""
}

fn silhouette(form: Form) -> Text {
  right = form.profile()
  left = right.reversed().map(point => Vector(-point.x, point.y))
  "M{smooth(right)}L{smooth(left)}Z"
}

// A curve from the first point to the last, which is drawn toward each of the others.
fn smooth(points: [Vector]) -> Text {
  var path = coordinates(points[0])
  for i in 1..points.size - 1 {
    end = if i + 2 == points.size { points[i + 1] } else { (points[i] + points[i + 1]) / 2.0 }
    path.add("Q{coordinates(points[i])} {coordinates(end)}")
  }

  path
}

fn drips(pot: Pot) -> Text {
  var rng = random.new(u64(Int(pot.form) * 100 + Int(pot.glaze)))
  edge = List.filled_by(21, i => {
    run = if i % 2 == 0 { 0.0 } else { rng.float() * 0.34 }
    Vector(1.2 * F64(i - 10), -pot.form.height * (0.7 - run))
  })

  "M{smooth(edge)}V-40H-12Z"
}
