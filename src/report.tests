test odds {
  0, 6       => "1 in 10^95"
  1 << 30, 6 => "1 in 10^48"
  1 << 40, 6 => "1 in 10^30"
  1 << 40, 3 => "1 in 10^15"
  1 << 58, 6 => "1 in 10^0"
}
