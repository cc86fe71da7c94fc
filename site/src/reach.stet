// How many residents the front page speaks for, beside how many a ranking by totals would.
import ../../share/city { district_name }
import ../../src/ranking { FrontPage }
import ./district_tag { Swatch }

pub view ReachCard(front: FrontPage) {
  <section class="card stack" aria-label="Who has a place">
    <h2>"Who has a place?"</h2>
    <Lineup label="On this front page" reached={front.reached} voters={front.voters}>
      <DistrictSwatches districts={front.places.map(place => place.card.wording.district)}/>
    </Lineup>
    <Lineup label="If only totals counted" reached={front.by_totals.reached} voters={front.voters}>
      <DistrictSwatches districts={front.by_totals.districts}/>
    </Lineup>
    <p class="muted">
      <small>
        "Each square is a place, in its district's color. The figures cover everyone who endorses an open suggestion."
      </small>
    </p>
    <a href="/how">"How the places are shared"</a>
  </section>
}

// `children` are the squares, one for each place.
pub view Lineup(label: Str, reached: Int, voters: Int, children: view()) {
  <figure class="lineup">
    <figcaption>
      {label}
      <strong>"{reached.with_commas()} of {voters.with_noun("resident", "residents")}"</strong>
    </figcaption>
    <ol>children()</ol>
  </figure>
}

view DistrictSwatches(districts: [Text]) {
  for i, district in districts key i {
    label = "Place {i + 1}: {district_name(district)}"
    <li aria-label={label} data-tip={label}><Swatch district={district}/></li>
  }
}
