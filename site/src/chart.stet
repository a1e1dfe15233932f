// The tower unrolled, with a column for each direction. It's the picture to count squares on.
import ./ascent
import ./game/game
import ./game/preview
import ./guests { Face }
import ./pip { Pip }
import ./rules/climb
import ./rules/path { Span }
import ./rules/tower { Balcony, Direction, slices }
import ./words

const column_width = 32.0
const chart_width = column_width * F64(slices)
const chart_height = 540.0

// A row or a slice that's any lower has no room for its lettering.
const lettering_height = 21.0

live row_height = chart_height / F64(game.sky_height)

// A tall chart numbers its even rows, and a balcony's odd one on the right, where none is near.
live is_tall = @row_height < lettering_height

fn left_of(direction: Direction) -> F64 { F64(Int(direction)) * column_width }

fn y_of(height: Int) -> F64 { chart_height - F64(height) * @row_height }

pub view Chart() {
  <h3>"Unrolled " <small>"the edges join up"</small></h3>
  <svg
    class="chart"
    viewBox="-22 -8 {chart_width + if @is_tall { 46.0 } else { 24.0 }} {chart_height + 34.0}"
    role="img"
    aria-label="The stair and the balconies, by height and direction"
  >
    <Grid/>
    for span in preview.spans key span.cloud.tint { <Block span={span}/> }
    if preview.ghost is some(span) { <g class="ghost-step"><Block span={span}/></g> }
    for balcony in game.tower.balconies key balcony.height { <Marker balcony={balcony}/> }
    <Climber/>
    if ascent.trouble is some(place) { <Trouble place={place}/> }
  </svg>
  <ul class="orders" aria-label="Balconies">
    for balcony in game.tower.balconies.reversed() key balcony.height { <Order balcony={balcony}/> }
  </ul>
}

view Grid() {
  for direction in Direction.all {
    <rect class="column" x={left_of(direction)} width={column_width} height={chart_height}/>
    <text class="axis" x={left_of(direction) + column_width / 2.0} y={chart_height + 20.0}>
      {direction.letters}
    </text>
  }
  for height in 0..=game.sky_height {
    is_wanted = game.tower.balconies.any(balcony => balcony.height == height)
    <path class="rule" class.wanted={is_wanted} d="M0 {y_of(height)} H{chart_width}"/>
    is_left = not @is_tall or height % 2 == 0
    if is_left or is_wanted {
      <text
        class="axis height"
        class.wanted={is_wanted}
        x={if is_left { -12.0 } else { chart_width + 12.0 }}
        y={y_of(height) + 4.0}
      >
        "{height}"
      </text>
    }
  }
  <rect class="doorstep" y={chart_height} width={column_width} height="6" rx="2"/>
}

// Each slice is marked with the minute at which the climber stands on it.
view Block(span: Span) {
  live depth = F64(span.cloud.thickness) * @row_height
  live is_thin = @depth < lettering_height

  <g
    class="block tint-{span.cloud.tint.name}"
    class.thin={@is_thin}
    class.gone={ascent.is_gone(span.cloud)}
  >
    for slice in 0..span.cloud.width {
      direction = Direction.at(span.bearing_of(slice))
      minute = span.minute_of(slice)
      <g class="slice" style.translate="{left_of(direction)}px {y_of(span.top)}px">
        <rect x="0.6" y="0.6" width={column_width - 1.2} height={@depth - 1.2} rx="6"/>
        <text x={column_width / 2.0} y={if @is_thin { @depth / 2.0 + 4.0 } else { 15.0 }}>
          {words.minute_hand(game.tower, minute)}
        </text>
      </g>
    }
  </g>
}

// The pale box round Pip is the headroom that she needs.
view Climber() {
  live spot = preview.spots[ascent.reached]
  live room = F64(game.tower.headroom) * @row_height

  <g class="climber" style.translate="{left_of(@spot.direction())}px {y_of(@spot.height)}px">
    <rect x="1" y={-@room} width={column_width - 2.0} height={@room} rx="6"/>
    <g transform="translate({column_width / 2.0} 0) scale({min(@row_height / pip.unit, 0.9)})">
      <Pip headroom={game.tower.headroom} is_worried={ascent.trouble is not none}/>
    </g>
  </g>
}

// A low ceiling is shown by the room that Pip would need there, and any other fault by a ring.
view Trouble(place: ascent.Place) {
  live room = F64(game.tower.headroom) * @row_height

  <g class="trouble" transform="translate({left_of(place.direction)} {y_of(place.height)})">
    if ascent.verdict is some(:stopped(_, :low_ceiling(_))) {
      <rect y={-@room} width={column_width} height={@room} rx="6"/>
    } else {
      <circle cx={column_width / 2.0} cy="-4" r="24"/>
    }
  </g>
}

view Marker(balcony: Balcony) {
  live is_met = climb.meeting(balcony, preview.spots) is not none
  live has_visitor = climb.meeting(balcony, preview.spots) == ascent.reached

  <g
    class="marker"
    class.met={@is_met}
    transform="translate({left_of(balcony.direction) + column_width / 2.0} {y_of(balcony.height)})"
  >
    <g class="guest" class.making-room={@has_visitor} transform="translate(0 -11.5) scale(1.15)">
      <Face guest={guests.living_on(game.tower, balcony)} is_happy={@is_met}/>
    </g>
    <rect x="-16" y="-2.5" width="32" height="5" rx="2.5"/>
  </g>
}

view Order(balcony: Balcony) {
  live guest = guests.living_on(game.tower, balcony)
  live is_met = climb.meeting(balcony, preview.spots) is not none

  <li class.met={@is_met}>
    <svg viewBox="-13 -17 26 27" aria-hidden="true"><Face guest={@guest} is_happy={@is_met}/></svg>
    <span><b>{@guest.label}</b> " height {balcony.height}, {balcony.direction.letters}"</span>
    <span class="state">
      if ascent.is_served(balcony) { " served" } else if @is_met { " lined up" }
    </span>
  </li>
}
