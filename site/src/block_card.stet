// A block at a glance: its three figures and its chart.
import icons { Icon }
import ../../share/readings { Median, Reading }
import ./chart { Chart }
import ./chart_scale { Scale }
import ./wording

// The children are the card's title.
pub view BlockCard(reading: Reading, typical_rate: Median?, scale: Scale, children: view()) {
  <article class="card block">
    <div class="row">
      <h2>children()</h2>
      <Badges reading={reading} typical_rate={typical_rate}/>
    </div>
    <Figures reading={reading}/>
    <Chart reading={reading} scale={scale}/>
  </article>
}

pub view Badges(reading: Reading, typical_rate: Median?) {
  if reading.is_fast(typical_rate) {
    <span class="badge danger"><Icon name={icons.trending_up}/>"Litters fast"</span>
  }
  if reading.is_neglected() {
    <span class="badge warning"><Icon name={icons.hourglass}/>"Long neglected"</span>
  }
}

pub view Figures(reading: Reading) {
  <dl class="figures">
    <div>
      <dt>
        "lying there today"
        if reading.is_floor { " " <span class="badge warning">"Likely more"</span> }
      </dt>
      <dd class.littered={reading.is_floor or (reading.lying else 0) > 0}>
        "{reading.lying?.with_commas() else "–"}{if reading.is_floor { "+" } else { "" }}"
      </dd>
    </div>
    <div>
      <dt>
        "pieces a day"
        if reading.is_still_measuring { " " <span class="badge">"Still measuring"</span> }
      </dt>
      <dd>{reading.rate.map(rate => wording.rate(rate.per_day())) else "–"}</dd>
    </div>
    <div>
      <dt>"days since clean"</dt>
      <dd>{reading.days_since_clean()?.with_commas() else "–"}</dd>
    </div>
  </dl>
}
