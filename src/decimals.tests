// In ten-millionths, which leaves out the allowance for a float's last digits.
fn half_unit_of(values: [F64]) -> Int? { (half_unit(values) * 1e7).round().to_int() }

expect unit<Int>([100, -2000]) == 1.0 and half_unit<Int>([100, -2000]) == 0.5

test half_unit_of {
  [0.0, 0.0]                  => 5_000_000
  [100.0, -2000.0]            => 5_000_000
  [1.0, -2.5]                 => 500_000
  [5.36, 10.0, 12.2]          => 50_000
  [5.36, 10.0, 12.205]        => 5000
  [5.36, 0.000001]            => 5
  [5.36, 0.0000001]           => 0
  [1.0, 1.0 / 3.0]            => 0
  [1e-9, 2e-9]                => 0
  [0.1 + 0.2, 0.7 + 0.1]      => 500_000
  [0.1 + 0.2 - 0.3, 1.0, 2.0] => 5_000_000
  [0.25, 1.0, 1e308]          => 50_000
  [1.0, 2.0, 1e10 + 0.01]     => 50_000
}
