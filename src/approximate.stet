// An exponential that's good to six digits, in a form that a loop can compute in vectors.

// Adding this to a small number rounds it to a whole one, which is left in the lowest bits.
const rounder: F32 = 12_582_912.0

// Returns 2 to a power of up to 100. Any power below -100 counts as -100.
pub inline fn exp2(power: F32) -> F32 {
  limited = if power > -100.0 { power } else { -100.0 }
  shifted = limited + rounder
  part = limited - (shifted - rounder)
  series = part
    .mul_add(1.3276471e-3, 9.675541e-3)
    .mul_add(part, 5.5507132e-2)
    .mul_add(part, 0.2402212)
    .mul_add(part, 0.69314694)
    .mul_add(part, 1.0000001)
  series * F32.from_bits((shifted.bits() +% 127) <<% 23)
}

test "it's within a millionth" (thousandths: i16) {
  power = F32(thousandths) / 1000.0
  expect (F64(exp2(power)) / F64(power).exp2()).is_near(1.0, 1e-6)
}

expect 0.0 < exp2(-1e30) < 1e-29
