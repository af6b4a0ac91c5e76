// What's printed for indigo, marigold, crimson and cream.
fn printed(text: Str) -> Text {
  colorway = Colorway.read(text) else return "refused"
  Color.all.map(color => colorway.printed_for(color).name).join(" ")
}

test printed {
  "marigold=crimson"                                       => "indigo crimson crimson cream"
  "marigold=crimson,crimson=marigold"                      => "indigo crimson marigold cream"
  "crimson=marigold,marigold=crimson"                      => "indigo crimson marigold cream"
  "indigo=marigold,marigold=crimson"                       => "marigold crimson crimson cream"
  "CREAM=Marigold,indigo=indigo"                           => "indigo marigold crimson marigold"
  "indigo=cream,marigold=cream,crimson=cream,cream=indigo" => "cream cream cream indigo"
}

test "anything but pairs of colors, with commas between them, is refused" {
  text = each(
    "",
    ",",
    "=",
    "indigo",
    "indigo=",
    "=indigo",
    "indigo==cream",
    "indigo=cream=crimson",
    "indigo=cream,",
    ",indigo=cream",
    "indigo=cream,,cream=indigo",
    "indigo=cream,crimson",
    "indigo=cream, cream=indigo",
    "indigo = cream",
    "indigo=cream\n",
    "indigo=cream;cream=indigo",
    "clear=indigo",
    "indigo=clear",
    "indigo=purple",
    "gray=indigo",
    "índigo=cream",
  )
  expect printed(text) == "refused"
}

test "a color can't be on the left twice, even if the pairs agree or do nothing" {
  text = each(
    "crimson=cream,Crimson=cream",
    "indigo=indigo,indigo=cream",
    "cream=indigo,indigo=cream,cream=crimson",
  )
  expect printed(text) == "refused"
}

test "a colorway is read back from its text" (colorway: Colorway) {
  expect printed("{colorway}") == Color.all.map(color => colorway.printed_for(color).name).join(" ")
}
