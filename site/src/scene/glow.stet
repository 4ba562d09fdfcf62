// The glowing lines. Strands of about the same force share a path, which keeps them quick to draw.
import ../rules/kiln { Place }
import ../rules/load_paths { Strand }
import ../rules/wall { Wall }
import ./drawing { coordinates }

const bands = 20

// Bands go by the square root of the force, so that both a 2 kg strand and a 90 kg one can be seen.
fn band_of(kilograms: F64) -> Int {
  (kilograms.sqrt() * 2.0).round().to_int_clamped(low: 1, high: bands)
}

pub view Glow(wall: Wall, place: Place) {
  live paths = paths_by_band(load_paths.strands(wall, place))

  <g class="glow-{place.name}">
    for band in 1..=bands { <Halo band={band} path={@paths[band]}/> }
    for band in 1..=bands { <Core band={band} path={@paths[band]}/> }
  </g>
}

// A short strand, for a legend.
pub view Swatch(kilograms: F64) {
  <svg class="swatch" viewBox="-2 -3 10 6" aria-hidden="true">
    <Halo band={band_of(kilograms)} path="M1 0H5"/>
    <Core band={band_of(kilograms)} path="M1 0H5"/>
  </svg>
}

view Halo(band: Int, path: Str) {
  <path
    class="halo"
    d={path}
    stroke="hsl({214 - band} 100% 62%)"
    stroke-width={0.3 + F64(band) * 0.22}
  />
}

view Core(band: Int, path: Str) {
  <path
    class="core"
    d={path}
    stroke="hsl({198 - band} 100% {min(60 + band * 5 / 2, 97)}%)"
    stroke-width={F64(band) / 16.0}
  />
}

fn paths_by_band(strands: [Strand]) -> List<Text> {
  var paths: List<Text> = List.filled(bands + 1, "")
  for strand in strands { paths[band_of(strand.kilograms)].add(curve(strand)) }
  paths
}

fn curve(strand: Strand) -> Text {
  (from, through, to) = (strand.from, strand.through, strand.to)
  before = through + strand.direction * (0.55 * (from - through).dot(strand.direction))
  after = through + strand.direction * (0.55 * (to - through).dot(strand.direction))
  "M{coordinates(from)}Q{coordinates(before)} {coordinates(through)}Q{coordinates(after)} {coordinates(to)}"
}
