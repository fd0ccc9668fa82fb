// The states of the USA, with the rough longitude and latitude of their centers.

pub data State { code: Str, longitude: F64, latitude: F64, region: Str, borders: Str }

fn state(code: Str, longitude: F64, latitude: F64, region: Str, borders: Str) -> State {
  State { code, longitude, latitude, region, borders }
}

// Each land border is listed under just one of its two states.
pub const states = [
  state("AK", -152.3, 64.1, "West", ""),
  state("AL", -86.8, 32.8, "South", "FL GA MS TN"),
  state("AR", -92.4, 34.9, "South", "LA MO MS OK TN TX"),
  state("AZ", -111.7, 34.3, "West", "CA NM NV UT"),
  state("CA", -119.5, 37.2, "West", "NV OR"),
  state("CO", -105.5, 39.0, "West", "KS NE NM OK UT WY"),
  state("CT", -72.7, 41.6, "Northeast", "MA NY RI"),
  state("DE", -75.5, 39.0, "South", "MD NJ PA"),
  state("FL", -82.4, 28.6, "South", "GA"),
  state("GA", -83.4, 32.6, "South", "NC SC TN"),
  state("HI", -156.4, 20.3, "West", ""),
  state("IA", -93.5, 42.1, "Midwest", "MN MO NE SD WI"),
  state("ID", -114.6, 44.4, "West", "MT NV OR UT WA WY"),
  state("IL", -89.2, 40.0, "Midwest", "IA IN KY MO WI"),
  state("IN", -86.3, 39.9, "Midwest", "KY MI OH"),
  state("KS", -98.4, 38.5, "Midwest", "MO NE OK"),
  state("KY", -85.3, 37.5, "South", "MO OH TN VA WV"),
  state("LA", -92.0, 31.1, "South", "MS TX"),
  state("MA", -71.8, 42.3, "Northeast", "NH NY RI VT"),
  state("MD", -76.8, 39.1, "South", "PA VA WV"),
  state("ME", -69.2, 45.4, "Northeast", "NH"),
  state("MI", -85.4, 44.3, "Midwest", "OH WI"),
  state("MN", -94.3, 46.3, "Midwest", "ND SD WI"),
  state("MO", -92.5, 38.4, "Midwest", "NE OK TN"),
  state("MS", -89.7, 32.7, "South", "TN"),
  state("MT", -109.6, 47.1, "West", "ND SD WY"),
  state("NC", -79.4, 35.6, "South", "SC TN VA"),
  state("ND", -100.5, 47.5, "Midwest", "SD"),
  state("NE", -99.8, 41.5, "Midwest", "SD WY"),
  state("NH", -71.6, 43.7, "Northeast", "VT"),
  state("NJ", -74.7, 40.2, "Northeast", "NY PA"),
  state("NM", -106.1, 34.4, "West", "OK TX"),
  state("NV", -116.6, 39.3, "West", "OR UT"),
  state("NY", -75.5, 43.0, "Northeast", "PA VT"),
  state("OH", -82.8, 40.3, "Midwest", "PA WV"),
  state("OK", -97.5, 35.6, "South", "TX"),
  state("OR", -120.6, 43.9, "West", "WA"),
  state("PA", -77.8, 40.9, "Northeast", "WV"),
  state("RI", -71.6, 41.7, "Northeast", ""),
  state("SC", -80.9, 33.9, "South", ""),
  state("SD", -100.2, 44.4, "Midwest", "WY"),
  state("TN", -86.4, 35.9, "South", "VA"),
  state("TX", -99.3, 31.5, "South", ""),
  state("UT", -111.7, 39.3, "West", "WY"),
  state("VA", -78.9, 37.5, "South", "WV"),
  state("VT", -72.7, 44.1, "Northeast", ""),
  state("WA", -120.4, 47.4, "West", ""),
  state("WI", -90.0, 44.6, "Midwest", ""),
  state("WV", -80.6, 38.6, "South", ""),
  state("WY", -107.6, 43.0, "West", ""),
]
