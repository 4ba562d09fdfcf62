// The parts of the picture that never change. They run on past the frame, to fill any window.
import random
import ../physics/polygon { Polygon }
import ../physics/vector { Vector }
import ../rules/kiln
import ./drawing { coordinates, path_of }

const dome = "M-112 0V-72C-112 -128 -64 -151 0 -151S112 -128 112 -72V0Z"
const doorway: Text = path_of(doorway_outline())
const frame_stones: List<Text> = frame_outlines().map(path_of)
const faint_stars: Text = stars(1, 260)
const bright_stars: Text = stars(2, 60)

fn doorway_outline() -> Polygon {
  var corners = List.filled_by(kiln.arch_stones + 1, i => kiln.arch_point(F64(i), kiln.half_width))
  corners.extend([Vector(kiln.half_width, 0.0), Vector(-kiln.half_width, 0.0)])
  Polygon { corners }
}

fn frame_outlines() -> List<Polygon> {
  var stones = List.filled_by(
    kiln.arch_stones,
    i => kiln.arch_stone(i, if i == kiln.arch_stones / 2 { 19.0 } else { 15.0 }),
  )
  for course in 0..7 {
    bed = -10.0 * F64(course)
    outer = kiln.half_width + (if course % 2 == 0 { 19.0 } else { 12.0 })
    stones.push(Polygon.rectangle(-outer, bed - 10.0, -kiln.half_width, bed))
    stones.push(Polygon.rectangle(kiln.half_width, bed - 10.0, outer, bed))
  }

  stones
}

fn stars(seed: u64, count: Size) -> Text {
  var rng = random.new(seed)
  List
    .filled_by(
      count,
      _ => "M{coordinates(Vector(rng.float() * 600.0 - 300.0, -55.0 - rng.float() * 190.0))}h0",
    )
    .join("")
}

// The children are drawn inside the kiln.
pub view Scenery(children: view()) {
  <Paints/>
  <Night/>
  <Kiln/>
  <path d={doorway} fill="url(#embers)"/>
  <path d={doorway} fill="url(#lining)"/>
  children()
  for i, stone in frame_stones key i {
    <path
      class="frame-stone"
      d={stone}
      fill="hsl({13 + i * 7 % 9} {36 + i * 5 % 8}% {24 + i * 11 % 7}%)"
    />
  }
  <Yard/>
}

view Paints() {
  <defs>
    <linearGradient id="sky" gradientUnits="userSpaceOnUse" x1="0" y1="-190" x2="0" y2="-20">
      <stop offset="0" stop-color="#0c1022"/>
      <stop offset="0.6" stop-color="#202848"/>
      <stop offset="1" stop-color="#6b4a55"/>
    </linearGradient>
    <radialGradient id="embers" cx="0.5" cy="0.9" r="0.95">
      <stop offset="0" stop-color="#e0681e"/>
      <stop offset="0.5" stop-color="#8f2c10"/>
      <stop offset="1" stop-color="#40120b"/>
    </radialGradient>
    <radialGradient id="dome-shade" cx="0.44" cy="0.55" r="0.62">
      <stop offset="0.4" stop-color="#0b0a16" stop-opacity="0.1"/>
      <stop offset="1" stop-color="#0b0a16" stop-opacity="0.72"/>
    </radialGradient>
    <linearGradient id="ground" gradientUnits="userSpaceOnUse" x1="0" y1="0" x2="0" y2="40">
      <stop offset="0" stop-color="#2b211f"/>
      <stop offset="1" stop-color="#171214"/>
    </linearGradient>
    <pattern id="brickwork" width="48" height="24" patternUnits="userSpaceOnUse">
      <path fill="#fff" opacity="0.04" d="M0 0h16v6H0zM24 6h16v6H24zM8 18h16v6H8z"/>
      <path opacity="0.13" d="M32 0h16v6H32zM16 12h16v6H16zM0 6h8v6H0zM40 6h8v6h-8z"/>
      <path class="joints" d="M0 0h48M0 6h48M0 12h48M0 18h48M0 24h48"/>
      <path
        class="joints"
        stroke-dasharray="6"
        d="M0 0v24M16 0v24M32 0v24M48 0v24M8 6v18M24 6v18M40 6v18"
      />
    </pattern>
    <pattern id="lining" href="#brickwork" patternTransform="scale(0.8)"/>
  </defs>
}

view Night() {
  <rect x="-900" y="-600" width="1800" height="601" fill="url(#sky)"/>
  <path class="stars" d={faint_stars} stroke-width="0.35" opacity="0.5"/>
  <path class="stars" d={bright_stars} stroke-width="0.6"/>
  <path d="M-122 -146a8 8 0 1 0 7 12a7.5 7.5 0 0 1 -7 -12" fill="#f1e6c8"/>
  <path d="M-900 0V-30Q-500 -70 -260 -34T-90 -44T130 -40T380 -36T900 -40V0Z" fill="#23233a"/>
  <path d="M-900 0V-14Q-400 -40 -190 -20T60 -22T260 -16T900 -24V0Z" fill="#171828"/>
}

view Kiln() {
  <path d="M72 -100L75 -149H72V-154H99V-149H96L99 -100Z" fill="#2a1a1c"/>
  <path d="M72 -100L75 -149H96L99 -100Z" fill="url(#brickwork)"/>
  <path d={dome} fill="#4a2a22"/>
  <path d={dome} fill="url(#brickwork)"/>
  <path d="M-112 -78H112M-113 -25H113" stroke="#1c1719" stroke-width="4"/>
  <path class="rivets" d="M-104 -78H112M-104 -25H113"/>
  <path d={dome} fill="url(#dome-shade)"/>
}

view Yard() {
  pit = path_of(Polygon.rectangle(-kiln.pit_half_width, 0.0, kiln.pit_half_width, kiln.pit_depth))

  <rect x="-900" y="0" width="1800" height="600" fill="url(#ground)"/>
  for i, outline in kiln.yard_walls(48.0) key i {
    <path d={path_of(outline)} fill="#2c1c1e" stroke="#3a2b2c" stroke-width="0.8"/>
    <path d={path_of(outline)} fill="url(#brickwork)"/>
  }
  <path d={pit} fill="#2c1a17"/>
  <path d={pit} fill="url(#brickwork)"/>
  for x in [-34, 34] {
    <g transform="translate({x} {kiln.pit_depth})">
      <path d="M-10 0v-9a10 9 0 0 1 20 0v9" fill="url(#embers)" stroke="#43261e" stroke-width="3"/>
      <path d="M-4.5 0v-16M0 0v-17M4.5 0v-16" stroke="#1c1314" stroke-width="1.1"/>
    </g>
  }
  <path d="M-77.5 0V31.5H77.5V0" fill="none" stroke="#40332f" stroke-width="3"/>
  <rect x="-76" y="0" width="152" height="3" fill="#55423a"/>
  for x in [-146, 82] {
    <path d="M{x} -4h64v1.8h-3v2.2h-6v-2.2h-20v2.2h-6v-2.2h-20v2.2h-6v-2.2h-3z" fill="#5d452f"/>
  }
}
