import ../../share/city { district_name }
import ../../src/districts

pub view DistrictTag(district: Str) {
  <span class="district"><Swatch district={district}/>{district_name(district)}</span>
}

// Districts take the eight colors in turn, and the whole city is gray.
pub view Swatch(district: Str) {
  live known = Server.districts.all()
  live tint = @known?.find(district).map(position => 1 + position % 8) else 0

  <i class="swatch tint-{@tint}"></i>
}
