// The cast. Lengths are in centimeters and weights in kilograms.

// `arm` and `leg` are the length of each of a limb's two bones. `grip` is how far a load can lean
// out from this child's shoulders before it slides off.
pub table Child | title: Str | spine: F64 | arm: F64 | leg: F64 | kilograms: F64 | grip: F64 {
  maud          | "Maud"     | 36.0       | 20.0     | 28.0     | 36.0           | 20.0
  otis          | "Otis"     | 32.0       | 25.0     | 23.0     | 27.0           | 17.0
  pip           | "Pip"      | 27.0       | 16.0     | 18.0     | 17.0           | 11.0
}
