// Why the report's weights are in proportion to the parts.
part of quotamatch

// Where the shares stand in for the parts, each part is the same multiple of its share.
proof fn weights_follow_parts(matcher: Matcher, a: Quota, of_a: Member, b: Quota, of_b: Member) {
  require matcher.is_quota_of(a, of_a), matcher.is_quota_of(b, of_b)
  require if matcher.is_by_share() {
    of_a.part_offset.units() == 0 and of_b.part_offset.units() == 0
  }

  claim a.weight.units() * of_b.account(matcher.meters).part
    == b.weight.units() * of_a.account(matcher.meters).part
}
