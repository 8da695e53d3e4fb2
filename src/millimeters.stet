// The unit of length.
part reading/lengths

// Exact, so that two edges that were recorded at the same place do touch.
pub type Millimeters = Decimal(3)
