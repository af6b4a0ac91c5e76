// A slow, plain performer, written from README.md and NOTES.md, and random scripts to try it on. It
// shares the cracking and the drawing with the real one, but no parsing, pings, traps, limits or
// story.
import random
import ./cloth
import ./format { Format }
import ./glaze { Coat }
import ./layout { Band, Pose }
import ./mug { Aim, Blow, Heat, Mug }
import ./palette { Color }
import ./potter { complaint_from }
import ./selvage { Label }
import ./studio

const names: List<Text> = ["Ann", "Bo", "Cy", "Di"]

table Who  | words: Str {
  unnamed  | ""
  it       | "it"
  everyone | "all"
  ann      | "Ann"
  bo       | "Bo"
  di_bo    | "Di and Bo"
}

type Line =
  | window(Who)
  | spoon(Who)
  | tap(Who)
  | sneeze(Who)
  | rub(Color, Who)
  | paint(Who)
  | muffle(Who)
  | roll(Who, Pose)
  | oops(Who)  // The one named mishap.
  | repeat(Int, List<Line>)
  | when(Who, List<Line>)

fn random_lines(edit rng: random.Rng, count: Int, depth: Int, knows_oops: Bool) -> List<Line> {
  var lines = List<Line>()
  while lines.size < count {
    who = Who.all[rng.below(Who.all.size)]
    match rng.below(18) {
      0 => lines.push(:window(who))
      1 => lines.push(:spoon(who))
      2 | 3 | 4 => lines.push(:tap(who))
      5 => lines.push(:sneeze(who))
      6 | 7 | 8 => lines.push(:rub(Color.all[rng.below(Color.all.size)], who))
      9 if who != :unnamed => lines.push(if rng.chance(0.5) { :paint(who) } else { :muffle(who) })
      10 | 11 if knows_oops => lines.push(:oops(who))
      12 if depth > 0 =>
        lines.push(:repeat(rng.below(3), random_lines(edit rng, 2, depth - 1, knows_oops)))
      13..=15 if depth > 0 and who != :unnamed =>
        lines.push(:when(who, random_lines(edit rng, 2, depth - 1, knows_oops)))
      16 | 17 if who != :unnamed => {
        (is_mirrored, is_upturned) = (rng.chance(0.5), rng.chance(0.5))
        lines.push(:roll(who, Pose { turn: rng.below(101), is_mirrored, is_upturned }))
      }
      else => {}
    }
  }

  lines
}

// Each sentence is on a line of its own, and so is each closing brace.
fn written(lines: [Line]) -> Text {
  lines
    .map(line => match line {
      :window(who) => "open the window on {who.words}"
      :spoon(who) => "drop a spoon in {who.words}, turn 30"
      :tap(who) => "tap {who.words}"
      :sneeze(who) => "sneeze at {who.words}"
      :rub(dye, who) => "rub {dye.name} into {who.words}"
      :paint(who) => "paint {who.words} with a crimson leaf"
      :muffle(who) => "muffle {who.words}"
      :roll(who, pose) => "roll {who.words}, turn {pose.turn}"
        + (if pose.is_upturned { ", upturned" } else { "" })
        + (if pose.is_mirrored { ", mirrored" } else { "" })
      :oops(who) => "oops at {who.words}"
      :repeat(rounds, inner) => "repeat {rounds} times \{\n{written(inner)}}"
      :when(who, inner) => "when {who.words} cracks \{\n{written(inner)}}"
    })
    .map(sentence => "{sentence}\n")
    .join("")
}

type Model {
  mugs: List<Mug>,
  oops: List<Line>,
  muffled: List<Int> = [],
  handless: List<Int> = [],
  traps: List<(Int, List<Line>, Int)> = [],  // The mug, the block and its first line's number.
  bands: List<Band> = [],
  story: List<Text> = [],
  steps: Int = 0,
  outer_line: Int = 0,
}

data Refusal { line: Int, limit: Text }

fn Model.step(edit self) {
  @steps += 1
  if @steps > 100_000 { fail Refusal { line: @outer_line, limit: "100,000 steps" } }
}

fn places_of(who: Who, it: Int?) -> List<Int> {
  match who {
    :unnamed => [it else 0]
    :it => [it else 3]
    :everyone => [0, 1, 2, 3]
    :ann => [0]
    :bo => [1]
    :di_bo => [3, 1]
  }
}

// Performs the lines that follow `oops`, whose own block starts on line 4.
fn Model.perform_script(edit self, lines: [Line]) {
  @outer_line = 5 + written(@oops).count("\n")
  for line in lines {
    @perform([line], none, @outer_line)
    @outer_line += written([line]).count("\n")
  }
}

fn Model.perform(edit self, lines: [Line], it: Int?, first_number: Int) {
  for at, line in lines {
    number = first_number + written(lines[..at]).count("\n")
    match line {
      :window(who) | :spoon(who) | :tap(who) | :sneeze(who) => {
        var sprung = List<(Int, List<Line>, Int)>()
        for place in places_of(who, it) {
          @step()
          for cracked in @suffer(line, place) {
            sprung.extend(@traps.filter(trap => trap.0 == cracked))
            @traps.retain(trap => trap.0 != cracked)
          }
        }

        for (place, inner, start) in sprung { @perform(inner, place, start) }
      }
      :rub(dye, who) => {
        places = places_of(if who == :unnamed { :everyone } else { who }, it)
        for place in places {
          @step()
          @mugs[place].rub(dye)
        }

        listed = places.map(place => names[place]).join(", ")
        @story.push(
          "In went {dye.name}, {if places.size == 4 { "all round" } else { "for {listed}" }}"
        )
      }
      :paint(who) => for place in places_of(who, it) {
        @step()
        if @mugs[place].glaze.coats.size == 50 { fail Refusal { line: number, limit: "50 coats" } }
        @mugs[place].glaze.coats.push(Coat { motif: :leaf, tint: :crimson })
      }
      :muffle(who) => for place in places_of(who, it) {
        @step()
        @muffled.push(place)
      }
      :roll(who, pose) => for place in places_of(who, it) {
        @step()
        if @bands.size == 200 { fail Refusal { line: number, limit: "200 bands" } }
        @bands.push(Band { place, pose })
      }
      :oops(who) => for place in places_of(who, it) {
        @step()
        @story.push("{names[place]} was in for “oops”")
        @perform(@oops, place, 4)
      }
      :repeat(0, _) => @step()
      :repeat(rounds, inner) => for _ in 0..rounds {
        @step()
        @perform(inner, it, number + 1)
      }
      :when(who, inner) => for place in places_of(who, it) {
        @step()
        @traps.push((place, inner, number + 1))
      }
    }
  }
}

// The heat that each mug along the shelf would lose, if the trouble got as far as that.
table Trouble | opening: Str                       | losses: [Heat] {
  draft       | "A draft from the window caught"   | [30, 20, 13, 8]
  spoon       | "A cold spoon fell into"           | [24, 16, 10, 6]
  tap         | "Somebody tapped"                  | [15, 10, 6]
  handle      | "A sneeze blew the handle off"     | [24, 24, 24, 24]
  bare_sneeze | "A sneeze found no handle left on" | [15, 10, 6]
}

// Returns the places of the mugs that cracked.
fn Model.suffer(edit self, line: Line, first: Int) -> List<Int> {
  (trouble, blow): (Trouble, Blow) = match line {
    :window(_) => (:draft, :draft)
    :spoon(_) => (:spoon, :spoon(Aim { turn: 30 }))
    :sneeze(_) if @handless.has(first) => (:bare_sneeze, :shiver)
    :sneeze(_) => (:handle, :handle)
    else => (:tap, :shiver)
  }

  if trouble == :handle { @handless.push(first) }
  var cracked = List<Int>(), links = List<Text>()
  for distance, loss in trouble.losses {
    place = first + distance
    is_ping = distance > 0 and trouble != :handle
    if place == 4 or (is_ping and (@muffled.has(place) or not cracked.has(place - 1))) { break }

    cause = if is_ping {
      "the ping startled"
    } else if distance > 0 {
      "it hit"
    } else {
      trouble.opening
    }

    if @mugs[place].heat == 0 {
      links.push("{cause} {names[place]}, who was too cold to care")
    } else if @mugs[place].strike(if is_ping { :shiver } else { blow }, loss) {
      links.push("{cause} {names[place]}")
      cracked.push(place)
    } else {
      links.push("{cause} {names[place]}, who held")
    }
  }

  @story.push(links.join(" → "))
  cracked
}

fn Model.numbered_story(self) -> List<Text> {
  var sentences = List<Text>()
  for run in @story.chunks_by(event => event) {
    again = if run.size > 1 { ", {run.size} times over" } else { "" }
    sentences.push("[{sentences.size + 1}] {run[0]}{again}.")
  }

  sentences
}

fn Model.new(seed: Int, oops: [Line]) -> Model {
  Model { mugs: List.filled_by(4, place => Mug(:cream, 700, random.stream(seed, place))), oops }
}

fn expect_same_outcome(seed: Int, oops: [Line], lines: [Line]) {
  source = """
    title "Tea"; seed {seed}
    {names.map(name => "shelve eggcup {name}").join("; ")}
    mishap oops \{
    {written(oops)}}
    {written(lines)}
    """
  var model = Model(seed, oops)
  model.perform_script(lines) catch refusal {
    complaint = complaint_from(() => studio.print_cloth(source, none, Format { turns: 1 }))
    expect complaint.spot.line == refusal.line
    expect potter.explain(complaint, "x", source).contains(refusal.limit)
    return
  }

  label = Label { title: "Tea", seed, story: model.numbered_story() }
  expect studio.print_cloth(source, none, Format { turns: 1 })
    == cloth.unroll(model.mugs, model.bands, label, Format { turns: 1 })
}

test "a script prints the cloth and the story that a plain performer does" (seed: u32) {
  set_time_limit(120s)
  var rng = random.new(seed)
  oops = random_lines(edit rng, 2, 1, false)
  expect_same_outcome(seed, oops, random_lines(edit rng, 9, 2, true) + [Line.tap(:ann)])
}

test "a script at a limit is printed or refused, just as by a plain performer" (seed: u32) {
  set_time_limit(120s)
  var rng = random.new(seed)
  oops = random_lines(edit rng, 2, 1, false) + [Line.paint(:it)]
  lines = [Line.repeat(rng.between(48, 50), [:paint(:bo)])]
    + random_lines(edit rng, 4, 2, true)
    + [Line.oops(Who.all[rng.below(Who.all.size)])]
    + random_lines(edit rng, 1, 2, true)

  // Find the script's last step, or the one that adds a coat too many. Then use up enough steps
  // beforehand that it's just within the limit, just past it, or well past it.
  var rehearsal = Model(seed, oops)
  rehearsal.perform_script(lines) catch _ {}
  excess = [0, 1, rng.below(rehearsal.steps - 95)][rng.below(3)]
  expect_same_outcome(seed, oops, [Line.repeat(100_000 - rehearsal.steps + excess, [])] + lines)
}

test "a script that's near 200 bands is printed or refused, just as by a plain performer" (
  seed: u32,
) {
  set_time_limit(120s)
  var rng = random.new(seed)
  oops = random_lines(edit rng, 2, 1, false) + [Line.roll(:it, Pose {})]
  lines = [Line.repeat(rng.between(48, 50), [:roll(:everyone, Pose {}), :paint(:bo)])]
    + random_lines(edit rng, 3, 2, true)
    + [Line.oops(Who.all[rng.below(Who.all.size)])]

  // The last step, or the first that adds too much, is brought to the limit or just past it.
  var rehearsal = Model(seed, oops)
  rehearsal.perform_script(lines) catch _ {}
  expect_same_outcome(
    seed,
    oops,
    [Line.repeat(100_000 - rehearsal.steps + rng.below(2), [])] + lines,
  )
}
