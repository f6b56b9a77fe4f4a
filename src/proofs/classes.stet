part of classes

// Only the largest parcel that a shipment might be can miss a maximum.
pub proof fn maximum_is_met(limit: Limit, s: Shipment) {
  claim limit is :min_sides(_, _, _)
    or safely_meets(limit, s) == meets(
      limit,
      s.length + s.side_margin,
      s.width + s.side_margin,
      s.height + s.height_margin,
      s.grams,
    )

  (across, up) = (s.side_margin, s.height_margin)
  volume_grows(
    max(s.length - across, 0),
    max(s.width - across, 0),
    max(s.height - max(up, s.noise_margin), 0),
    s.length + across,
    s.width + across,
    s.height + up,
  )
}

// Any of three sides meets a maximum just if it's no longer than the longest beside the others.
internal proof fn longest_is_exact(limit: Limit, x: Span, y: Span, z: Span, grams: Size) {
  spec is_met = limit is :min_sides(_, _, _) or meets(limit, x, y, z, grams)
  claim is_met == (z <= limit.longest_beside(x, y, grams)) by { third_side(limit, x, y, z, grams) }
  claim is_met == (y <= limit.longest_beside(x, z, grams)) by { third_side(limit, x, z, y, grams) }
  claim is_met == (x <= limit.longest_beside(y, z, grams)) by { third_side(limit, y, z, x, grams) }
}

proof fn third_side(limit: Limit, x: Span, y: Span, z: Span, grams: Size) {
  claim (limit is :min_sides(_, _, _) or meets(limit, x, y, z, grams))
    == (z <= limit.longest_beside(x, y, grams))
}
