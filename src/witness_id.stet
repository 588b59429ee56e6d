// A witness's position in the list of all witnesses.
pub type WitnessId = Size
