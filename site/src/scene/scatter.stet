// A number from 0 to 1 that looks random, but is always the same for the same item and purpose.
pub fn scatter(item: Int, purpose: Int) -> F64 {
  ((F64(item) * 12.9898 + F64(purpose) * 78.233).sin() * 43_758.5453).floor_mod(1.0)
}
