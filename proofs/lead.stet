// The arithmetic behind the law that a favorite isn't swamped.
part of quotamatch

// A destination whose adjusted score is at least a rival's is within its lead of that rival.
internal proof fn higher_is_within_lead(
  matcher: Matcher,
  name: Str,
  score: Int,
  rival: Str,
  rival_score: Int,
) {
  require matcher.has_room_at(name), matcher.has_room_at(rival)
  require matcher.adjusted(name, score) >= matcher.adjusted(rival, rival_score)
  claim matcher.is_within_lead(name, rival, score - rival_score)

  a = matcher.by_name[name]
  b = matcher.by_name[rival]
  size = matcher.by_name.size
  x = (a.placed * matcher.total_share - matcher.placed * a.share) * matcher.step
  y = (b.placed * matcher.total_share - matcher.placed * b.share) * matcher.step
  quotients_are_close(x, size * a.share, y, size * b.share, score - rival_score)
}

proof fn quotients_are_close(x: Int, p: Int, y: Int, q: Int, gap: Int) {
  require p > 0, q > 0, x.floor_div(p) - y.floor_div(q) <= gap
  claim x * q - y * p < (gap + 1) * p * q

  i = x.floor_div(p)
  j = y.floor_div(q)
  prove x < (i + 1) * p and y >= j * q
}
