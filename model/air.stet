// The air that's in the oil. It comes out as foam at low pressure, and is slow to go back.

// The air that an oil holds. With a content of zero there's none, and the other fields are ignored.
pub data Air {
  // The volume of air for each volume of oil, both at 20 °C and one atmosphere.
  content: F64,
  // The absolute pressure below which air comes out of the oil, in Pa.
  saturation_pressure: F64,
  // The time constant with which it comes out, in s.
  release_time: F64,
  // The time constant with which it goes back, in s.
  dissolving_time: F64,
}
