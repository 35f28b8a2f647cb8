// How the report shows a voltage and a loading.

pub fn per_unit(voltage: F64) -> Text { "{voltage.to_fixed(5)} pu" }
pub fn percent(loading: F64) -> Text { "{(100.0 * loading).to_fixed(2)}%" }

// These round a value to the one that its figure says, where there is one that's shown the same.
pub fn rounded_voltage(voltage: F64) -> F64 {
  rounded = voltage.to_fixed(5).to_float() else return voltage
  if per_unit(rounded) == per_unit(voltage) { rounded } else { voltage }
}

pub fn rounded_loading(loading: F64) -> F64 {
  rounded = ((100.0 * loading).to_fixed(2).to_float() else return loading) / 100.0
  if percent(rounded) == percent(loading) { rounded } else { loading }
}
