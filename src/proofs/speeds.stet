// The arithmetic behind the claims on a segment's seconds.
part of speeds

proof fn seconds_in_lower_terms(
  metres: Metres,
  usual: UsualKmh,
  it: Reading,
  top: Int,
  bottom: Int,
) {
  require bottom == 10 * it.believed_speed(usual) * Int(usual)
  require 2 * top == 72 * Int(metres) * (3000 * Int(usual) - it.believed_speed(usual)) + bottom
  claim it.plain_seconds(metres, usual) == top / bottom

  unfold it.plain_seconds(metres, usual)
  prove (2 * top) / (2 * bottom) == top / bottom
}

proof fn faster_takes_less(metres: Int, usual: Int, slow: Int, fast: Int) {
  require metres >= 1, usual >= 1, 1 <= slow <= fast <= 3000 * usual
  claim seconds_lost(metres, usual, fast) <= seconds_lost(metres, usual, slow)

  top = 72 * metres * (3000 * usual - fast)
  larger_top = 72 * metres * (3000 * usual - slow)
  prove 0 <= top <= larger_top
  rounding_keeps_order(top, 10 * fast * usual, larger_top, 10 * slow * usual)
}

proof fn rounding_keeps_order(top: Int, half: Int, larger_top: Int, smaller_half: Int) {
  require 0 <= top <= larger_top, 1 <= smaller_half <= half
  claim (top + half) / (2 * half) <= (larger_top + smaller_half) / (2 * smaller_half)

  rounded = (top + half) / (2 * half)
  prove (2 * rounded - 1) * half <= top
  prove (2 * rounded - 1) * smaller_half <= larger_top
}
