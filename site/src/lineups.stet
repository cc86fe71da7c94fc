// The front page's districts, beside those that a ranking by totals would have.
import ../../share/city { district_name }
import ../../src/ranking { FrontPage }
import ./district_tag { Swatch }

pub view DistrictLineups(front: FrontPage) {
  <section class="card stack" aria-label="Places by district">
    <h2>"Places by district"</h2>
    <Lineup label="On this front page">
      <DistrictSwatches districts={front.places.map(place => place.card.wording.district)}/>
    </Lineup>
    <Lineup label="If only totals counted">
      <DistrictSwatches districts={front.districts_by_totals}/>
    </Lineup>
    <p class="muted"><small>"Each square is a place, in its district's color."</small></p>
    <a href="/how">"How the places are shared"</a>
  </section>
}

// `children` are the squares, one for each place.
pub view Lineup(label: Str, figure: Text? = none, children: view()) {
  <figure class="lineup">
    <figcaption>
      {label}
      if figure is some(text) { <strong>{text}</strong> }
    </figcaption>
    <ol>children()</ol>
  </figure>
}

view DistrictSwatches(districts: [Text]) {
  for i, district in districts key i {
    label = "Place {i + 1}: {district_name(district)}"
    <li aria-label={label} data-tip={label}><Swatch district={district}/></li>
  }
}
