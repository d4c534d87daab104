// Why each lane reaches just what a search of its own would.
part of lanes

spec fn are_stops_of(stops: [u64], lane: Int, skipped: [Size]) -> Bool {
  every node in 0..stops.size { has_bit(stops[node], lane) == skipped.has(node) }
}
