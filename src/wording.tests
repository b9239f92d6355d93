test "figures have four significant digits" {
  values = [0.0, 24.0, 9.99999, 0.0123456, 123456.7, 2.5e-9]
  expect values.map(figure).join(" ") == "0 24.00 10.00 0.01235 123457 2.500e-9"
  expect meters(-1e-9) == "0.000"
}

test panel_name {
  0   => "A"
  25  => "Z"
  26  => "AA"
  702 => "AAA"
}
