// The rules and the comparisons that many tests use. The scripts in test/ use them too, so this
// can't be a .tests file.

import forget { Estimate, Model, Quantity, Rule }

// README.md gives these two.
pub const tolerance = 1e-9
pub const rounding_per_step = 1e-15

pub const walk = Rule { noise_variance: 1.0 }
pub const exactly = Rule { noise_variance: 0.0 }

// Whether the mean and the variance are each right to within this part of their size.
pub fn is_close(found: Estimate, mean: F64, variance: F64, part: F64 = tolerance) -> Bool {
  found.mean.is_near(mean, part * mean.abs()) and found.variance.is_near(variance, part * variance)
}

// Like `is_close`, for a mean whose tolerance goes by something other than its own size.
pub fn is_within(found: Estimate, wanted: Estimate, mean_error: F64) -> Bool {
  found.mean.is_near(wanted.mean, mean_error)
    and found.variance.is_near(wanted.variance, tolerance * wanted.variance)
}

// Turns rules around to make a quantity the root of its series, by a reading that says nothing.
pub fn move_root(edit model: Model, quantity: Quantity) {
  model.observe(quantity, Rule { slope: 0.0, noise_variance: 1.0 }, 0.0)
}

// A script can't use `expect`, so this panics if `is_close` is false.
pub fn require_close(found: Estimate, mean: F64, variance: F64) {
  if not is_close(found, mean, variance) {
    panic("expected mean {mean} and variance {variance}, but got {found}")
  }
}
