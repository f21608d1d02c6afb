// A chart with nothing in it has a whole of zero, and then every bar is empty.
pub fn percent(part: Int, whole: Int) -> F64 {
  if whole == 0 { 0.0 } else { (1000.0 * F64(part) / F64(whole)).round() / 10.0 }
}

expect percent(1, 3) == 33.3 and percent(0, 0) == 0.0
