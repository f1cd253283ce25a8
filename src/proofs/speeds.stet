// The arithmetic behind the claims on a segment's seconds.
part of speeds

proof fn seconds_in_lower_terms(
  metres: Metres,
  usual: UsualKmh,
  it: Reading,
  top: Int,
  bottom: Int,
) {
  require bottom == 10 * it.believed_speed(usual) * Int(usual)
  require 2 * top == 72 * Int(metres) * (3000 * Int(usual) - it.believed_speed(usual)) + bottom
  claim it.plain_seconds(metres, usual) == top / bottom
}

proof fn faster_takes_less(metres: Int, usual: Int, slow: Int, fast: Int) {
  require metres >= 1, usual >= 1, 1 <= slow <= fast <= 3000 * usual
  claim seconds_lost(metres, usual, fast) <= seconds_lost(metres, usual, slow)
}
