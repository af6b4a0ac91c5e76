// The workshop's three dyes, and the color of the cotton itself.
pub table Color | hex: Str {
  indigo        | "#1b2563"
  marigold      | "#f5a915"
  crimson       | "#b8172f"
  cream         | "#f8eed6"
}
