// A logarithm that takes a few vector instructions.

pub inline fn rough_weight(count: F32) -> F32 { count * scaled_log(count) / log_scale }

pub const log_scale = F32(1 << 23)

// The most that a rough logarithm is off by. checks/bounds.stet tries every count.
pub const log_error = 0.0001

const bits_of_one = u32(0x3f80_0000)

// Returns log_scale * log2(count), or a finite number for 0. A float's bits are nearly that
// already, and a polynomial in its mantissa corrects them to within log_error of the logarithm.
pub inline fn scaled_log(count: F32) -> F32 {
  bits = count.bits()
  mantissa = F32.from_bits((bits & 0x7f_ffff) | bits_of_one)
  nearly = F32(i32.wrap(bits -% (bits_of_one + 12_690_745)))
  (-0.08161581 * log_scale)
    .mul_add(mantissa, 0.64514239 * log_scale)
    .mul_add(mantissa, -2.12067518 * log_scale)
    .mul_add(mantissa, 3.07009084 * log_scale)
    .mul_add(mantissa, nearly)
}
