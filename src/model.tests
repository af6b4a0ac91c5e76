// A slow, plain performer, written from README.md and NOTES.md, and random scripts to try it on. It
// shares the cracking and the drawing with the real one, but no parsing, pings, traps or story.
import random
import ./cloth
import ./glaze { Coat }
import ./mug { Aim, Blow, Heat, Mug }
import ./palette { Color }
import ./selvage { Label }
import ./studio

const names: List<Text> = ["Ann", "Bo", "Cy", "Di"]

table Who  | words: Str {
  unnamed  | ""
  it       | "it"
  everyone | "all"
  ann      | "Ann"
  bo       | "Bo"
  di_bo    | "Di and Bo"
}

type Line =
  | window(Who)
  | spoon(Who)
  | tap(Who)
  | sneeze(Who)
  | rub(Color, Who)
  | paint(Who)
  | muffle(Who)
  | oops(Who)  // The one named mishap.
  | repeat(Int, List<Line>)
  | when(Who, List<Line>)

fn random_lines(edit rng: random.Rng, count: Int, depth: Int, knows_oops: Bool) -> List<Line> {
  var lines = List<Line>()
  while lines.size < count {
    who = Who.all[rng.below(Who.all.size)]
    match rng.below(16) {
      0 => lines.push(:window(who))
      1 => lines.push(:spoon(who))
      2 | 3 | 4 => lines.push(:tap(who))
      5 => lines.push(:sneeze(who))
      6 | 7 | 8 => lines.push(:rub(Color.all[rng.below(Color.all.size)], who))
      9 if who != :unnamed => lines.push(if rng.chance(0.5) { :paint(who) } else { :muffle(who) })
      10 | 11 if knows_oops => lines.push(:oops(who))
      12 if depth > 0 =>
        lines.push(:repeat(rng.below(3), random_lines(edit rng, 2, depth - 1, knows_oops)))
      13..=15 if depth > 0 and who != :unnamed =>
        lines.push(:when(who, random_lines(edit rng, 2, depth - 1, knows_oops)))
      else => {}
    }
  }

  lines
}

fn written(lines: [Line]) -> Text {
  lines
    .map(line => match line {
      :window(who) => "open the window on {who.words}"
      :spoon(who) => "drop a spoon in {who.words}, turn 30"
      :tap(who) => "tap {who.words}"
      :sneeze(who) => "sneeze at {who.words}"
      :rub(dye, who) => "rub {dye.name} into {who.words}"
      :paint(who) => "paint {who.words} with a crimson leaf"
      :muffle(who) => "muffle {who.words}"
      :oops(who) => "oops at {who.words}"
      :repeat(rounds, inner) => "repeat {rounds} times \{ {written(inner)} }"
      :when(who, inner) => "when {who.words} cracks \{ {written(inner)} }"
    })
    .join("; ")
}

type Model {
  mugs: List<Mug>,
  oops: List<Line>,
  muffled: List<Int> = [],
  handless: List<Int> = [],
  traps: List<(Int, List<Line>)> = [],
  story: List<Text> = [],
}

fn places_of(who: Who, it: Int?) -> List<Int> {
  match who {
    :unnamed => [it else 0]
    :it => [it else 3]
    :everyone => [0, 1, 2, 3]
    :ann => [0]
    :bo => [1]
    :di_bo => [3, 1]
  }
}

fn Model.perform(edit self, lines: [Line], it: Int?) {
  for line in lines {
    match line {
      :window(who) | :spoon(who) | :tap(who) | :sneeze(who) => {
        var sprung = List<(Int, List<Line>)>()
        for place in places_of(who, it) {
          for cracked in @suffer(line, place) {
            sprung.extend(@traps.filter(trap => trap.0 == cracked))
            @traps.retain(trap => trap.0 != cracked)
          }
        }

        for (place, inner) in sprung { @perform(inner, place) }
      }
      :rub(dye, who) => {
        places = places_of(if who == :unnamed { :everyone } else { who }, it)
        for place in places { @mugs[place].rub(dye) }
        listed = places.map(place => names[place]).join(", ")
        @story.push(
          "In went {dye.name}, {if places.size == 4 { "all round" } else { "for {listed}" }}"
        )
      }
      :paint(who) => for place in places_of(who, it) {
        @mugs[place].glaze.coats.push(Coat { motif: :leaf, tint: :crimson })
      }
      :muffle(who) => @muffled.extend(places_of(who, it))
      :oops(who) => for place in places_of(who, it) {
        @story.push("{names[place]} was in for “oops”")
        @perform(@oops, place)
      }
      :repeat(rounds, inner) => for _ in 0..rounds { @perform(inner, it) }
      :when(who, inner) => for place in places_of(who, it) { @traps.push((place, inner)) }
    }
  }
}

// The heat that each mug along the shelf would lose, if the trouble got as far as that.
table Trouble | opening: Str                       | losses: [Heat] {
  draft       | "A draft from the window caught"   | [30, 20, 13, 8]
  spoon       | "A cold spoon fell into"           | [24, 16, 10, 6]
  tap         | "Somebody tapped"                  | [15, 10, 6]
  handle      | "A sneeze blew the handle off"     | [24, 24, 24, 24]
  bare_sneeze | "A sneeze found no handle left on" | [15, 10, 6]
}

// Returns the places of the mugs that cracked.
fn Model.suffer(edit self, line: Line, first: Int) -> List<Int> {
  (trouble, blow): (Trouble, Blow) = match line {
    :window(_) => (:draft, :draft)
    :spoon(_) => (:spoon, :spoon(Aim { turn: 30 }))
    :sneeze(_) if @handless.has(first) => (:bare_sneeze, :shiver)
    :sneeze(_) => (:handle, :handle)
    else => (:tap, :shiver)
  }

  if trouble == :handle { @handless.push(first) }
  var cracked = List<Int>(), links = List<Text>()
  for distance, loss in trouble.losses {
    place = first + distance
    is_ping = distance > 0 and trouble != :handle
    if place == 4 or (is_ping and (@muffled.has(place) or not cracked.has(place - 1))) { break }

    cause = if is_ping {
      "the ping startled"
    } else if distance > 0 {
      "it hit"
    } else {
      trouble.opening
    }

    if @mugs[place].heat == 0 {
      links.push("{cause} {names[place]}, who was too cold to care")
    } else if @mugs[place].strike(if is_ping { :shiver } else { blow }, loss) {
      links.push("{cause} {names[place]}")
      cracked.push(place)
    } else {
      links.push("{cause} {names[place]}, who held")
    }
  }

  @story.push(links.join(" → "))
  cracked
}

fn Model.numbered_story(self) -> List<Text> {
  var sentences = List<Text>()
  for run in @story.chunks_by(event => event) {
    again = if run.size > 1 { ", {run.size} times over" } else { "" }
    sentences.push("[{sentences.size + 1}] {run[0]}{again}.")
  }

  sentences
}

test "a script prints the cloth and the story that a plain performer does" (seed: u32) {
  set_time_limit(120s)
  var rng = random.new(seed)
  oops = random_lines(edit rng, 2, 1, false)
  lines = random_lines(edit rng, 9, 2, true) + [Line.tap(:ann)]
  source = """
    title "Tea"; seed {seed}
    {names.map(name => "shelve eggcup {name}").join("; ")}
    mishap oops \{ {written(oops)} }
    {written(lines)}
    """
  mugs = List.filled_by(4, place => Mug(:cream, 700, random.stream(seed, place)))
  var model = Model { mugs, oops }
  model.perform(lines, none)

  label = Label { title: "Tea", seed, story: model.numbered_story() }
  expect studio.print_cloth(source, none, 1) == cloth.unroll(model.mugs, label, 1)
}
