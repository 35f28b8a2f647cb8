// How the report shows a voltage and a loading.

pub fn per_unit(voltage: F64) -> Text { "{voltage.to_fixed(5)} pu" }
pub fn percent(loading: F64) -> Text { "{(100.0 * loading).to_fixed(2)}%" }
