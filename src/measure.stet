// Lists the repeat's bands and its size, for whoever prints it.
import ./crackle { girth }
import ./format { Format }
import ./layout { Band }
import ./shelf { Slot }

pub fn report(slots: [Slot], rolled: [Band], format: Format) -> Text {
  var lines = "", total = 0
  for Band { place, pose } in layout.repeat_of(rolled, slots.size) {
    height = slots[place].mug.glaze.height
    lines.add("{slots[place].name} {format.number(height)} {format.unit()}")
    if 0 < pose.turn < 100 { lines.add(", turn {pose.turn}") }
    if pose.is_mirrored { lines.add(", mirrored") }
    if pose.is_upturned { lines.add(", upturned") }
    lines.add("\n")
    total += height
  }

  lines + "Repeat: {format.number(girth)} x {format.number(total)} {format.unit()}\n"
}
