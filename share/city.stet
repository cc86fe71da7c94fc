// A suggestion that names no district is about the whole city.
pub const citywide = "Citywide"

pub fn district_name(district: Str) -> Text {
  if district.is_empty() { citywide } else { district }
}
