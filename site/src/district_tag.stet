import ../../share/city { district_key, district_name }
import ../../src/districts

pub view DistrictTag(district: Str) {
  <span class="district"><Swatch district={district}/>{district_name(district)}</span>
}

// Districts take the eight colors in turn, and the whole city is gray.
pub view Swatch(district: Str) {
  live known = Server.districts.all()
  live tint = position_of(district, @known else []).map(position => 1 + position % 8) else 0

  <i class="swatch tint-{@tint}"></i>
}

fn position_of(district: Str, known: [Text]) -> Size? {
  if district.is_empty() { return none }
  if known.find(district) is some(position) { return position }
  key = district_key(district)
  known.find_where(name => district_key(name) == key)
}
