// What the map's colors mean.
import colors { Color }
import ../rules/freshness { Standing, Tally }
import ../rules/lens { Lens }
import ../rules/wording
import ../simulation

pub view Legend(lens: Lens) {
  <div class="legend" id="legend">
    match lens {
      :ours => <Standings tally={simulation.ours}/>
      :rival => <Standings tally={simulation.rival}/>
      :suspicion => <Ramp from="Surely the same" to="Surely changed" colors={suspicion_ramp}/>
      :learned | :actual => <Ramp from="Once in 256 days" to="8 times a day" colors={pace_ramp}/>
    }
  </div>
}

const suspicion_ramp = List.filled_by(12, i => lens.suspicion_color(F64(i) / 11.0))
const pace_ramp = List.filled_by(12, i => lens.pace_color(F64(i) / 11.0))

view Standings(tally: Tally) {
  <Key standing={:fresh} searches={tally.searches - tally.outdated} total={tally.searches}/>
  <Key standing={:old_answer} searches={tally.outdated - tally.old_links} total={tally.searches}/>
  <Key standing={:old_link} searches={tally.old_links} total={tally.searches}/>
}

view Key(standing: Standing, searches: Int, total: Int) {
  <span class="key">
    <Swatch color={lens.standing_color(standing)}/>
    "{standing.label} {wording.percent(F64(searches) / F64(total))}"
  </span>
}

view Ramp(from: Str, to: Str, colors: [Color]) {
  <span>{from}</span>
  <span class="ramp">
    for i, color in colors key i { <Swatch color={color}/> }
  </span>
  <span>{to}</span>
}

view Swatch(color: Color) {
  <i style.background-color="{color}"></i>
}
