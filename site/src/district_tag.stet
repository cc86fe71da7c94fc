import ../../share/city { district_name }
import ../../src/districts

pub view DistrictTag(district: Str) {
  <span class="district"><Swatch district={district}/>{district_name(district)}</span>
}

// Districts take the eight colors in turn, and the whole city is gray.
pub view Swatch(district: Str) {
  live known = Server.districts.with_spellings()
  live tint = @known?.find_where(names => names.has(district)).map(at => 1 + at % 8) else 0

  <i class="swatch tint-{@tint}"></i>
}
