// The workshop's three dyes, and the color of the cotton itself. A crack that lies on its own color
// prints in the deep shade, which also shows on the other three, since it may spill onto them.
pub table Color | hex: Str  | deep_hex: Str {
  indigo        | "#1b2563" | "#060a26"
  marigold      | "#f5a915" | "#bd7c08"
  crimson       | "#b8172f" | "#820d1f"
  cream         | "#f8eed6" | "#b39c68"
}
