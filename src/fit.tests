// For these optics, a millimetre of relief is a hundredth of power.
const round_optics = Optics { size_mm: 100.0, distance_mm: 100.0, index: 1.5 }

// A range that's rounded up to this many micrometres.
fn range_for(micrometres: Int) -> F64 { (F64(micrometres) - 0.5) / 100_000.0 }

expect misfit(range_for(99_999), round_optics) is none
expect misfit(range_for(100_000), round_optics) == :touches_wall(100.0)
expect misfit(range_for(100_001), round_optics) == :touches_wall(100.001)
