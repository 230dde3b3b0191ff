// The instruments. There's none for weight, since the prospector has no scales.
import ./game
import ./rules/canyon { column_width, sky }
import ./rules/landing {
  clearance, fastest_landing, speed_of, speed_text, steepest_landing, whole_degrees,
}
import ./seam_note { SeamNote }
import ./sight

pub view Gauges() {
  live speed = speed_of(game.trip.craft)
  live lean = whole_degrees(game.trip.craft.angle)
  live side = if @lean == 0 { "" } else if game.trip.craft.angle < 0.0 { " left" } else { " right" }
  live height = clearance(game.trip.craft, game.trip.canyon).round().to_int_clamped(0, 9999)
  live fuel_percent = game.trip.fuel * 100 / game.trip.tank

  <dl class="gauges panel" data-border={sight.Border.gauges.name}>
    <div class.over={@speed > fastest_landing}>
      <dt>"Speed"</dt><dd id="speed">{speed_text(@speed)}</dd>
    </div>
    <div class.over={@lean > steepest_landing}>
      <dt>"Lean"</dt><dd id="lean">"{@lean}°{@side}"</dd>
    </div>
    <div><dt>"Height"</dt><dd id="height">"{@height} m"</dd></div>
    <div class="fuel" class.over={@fuel_percent < 20} style.--fuel="{@fuel_percent}%">
      <dt>"Fuel"</dt>
      <dd id="fuel">"{game.trip.fuel.ceil_div(1000)} L"</dd>
    </div>
  </dl>
}

// The whole canyon from the side, in meters, with y turned over.
pub view RouteMap() {
  live canyon = game.trip.canyon
  live left = @canyon.digs[0].x - 30.0
  live width = @canyon.depot.x + 30.0 - @left
  live top = (@canyon.digs[0].y + @canyon.depot.y) / 2.0 + 55.0
  live at = game.trip.craft.position
  live to_go = (@canyon.depot.x - @at.x).abs().round().to_int_clamped()
  live floor = outline(@canyon.floor, -sky)
  live roof = outline(@canyon.roof, sky)

  <figure class="route panel" data-border={sight.Border.route.name}>
    if game.trip.seam() is some(seam) { <SeamNote seam={seam}/> }
    <svg
      viewBox="{@left} {-@top} {@width} 90"
      preserveAspectRatio="none"
      role="img"
      aria-label="Route"
    >
      <polygon class="floor" points={@floor}/>
      <polygon points={@roof}/>
      for i, dig in @canyon.digs key i { <path class="dig" d="M{dig.x - 14.0} {-dig.y} h28"/> }
      <path class="depot" d="M{@canyon.depot.x - 14.0} {-@canyon.depot.y} h28"/>
      <path class="craft" d="M{@at.x} {-min(@at.y + 4.0, @top - 8.0)} h0"/>
    </svg>
    <figcaption id="to-go"><strong>"{@to_go} m"</strong>" to depot"</figcaption>
  </figure>
}

fn outline(heights: [F64], beyond: F64) -> Text {
  points = List.filled_by(heights.size, i => "{F64(i) * column_width},{(-heights[i]).to_fixed(1)}")
  "0,{-beyond} {points.join(" ")} {F64(heights.size) * column_width},{-beyond}"
}
