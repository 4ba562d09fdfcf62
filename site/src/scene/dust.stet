// The puffs of dust where bricks land. The style sheet fades each one out.
import ../rules/knocks { Knock }
import ./drawing { coordinates }

const most_puffs = 24

data Puff { key id: Int, knock: Knock }

var puffs: List<Puff> = []

pub fn raise(knock: Knock) {
  @puffs.push(Puff { id: (@puffs.last()?.id else 0) + 1, knock })
  if @puffs.size > most_puffs { _ = @puffs.remove(0) }
}

pub view Dust() {
  <radialGradient id="dust">
    <stop offset="0" stop-color="#e8c9a0" stop-opacity="0.55"/>
    <stop offset="1" stop-color="#e8c9a0" stop-opacity="0"/>
  </radialGradient>
  for puff in @puffs {
    <g transform="translate({coordinates(puff.knock.point)}) scale({0.5 + puff.knock.hardness})">
      <ellipse class="puff" rx="17" ry="9" fill="url(#dust)"/>
    </g>
  }
}
