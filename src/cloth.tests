import random
import ./palette { Color }

test "a short shelf is printed again until the cloth is wide enough, between its selvages" {
  mugs = [Mug(:indigo, 2400, random.new(1)), Mug(:crimson, 800, random.new(1))]
  svg = unroll(mugs, [], Label { title: "Tea", seed: 1, story: ["Oops."] }, Format { turns: 3 })
  expect svg.contains(`width="1200" height="1051"`)
  expect svg.count(`<use href="#mug0"`) == 3
  expect svg.contains(`<svg y="500" width="12000" height="2440"><use href="#mug0"`)
  expect svg.contains(`<svg y="9300" width="12000" height="840"><use href="#mug1"`)
  expect svg.contains(`translate(0 10100)`)
}

test "the bands that were rolled take the shelf's place, and each mug is drawn once at most" {
  mugs = [Color.indigo, Color.crimson, Color.marigold].map(clay => Mug(clay, 1000, random.new(1)))
  rolled = [2, 0, 2].map(place => Band { place })
  svg = unroll(mugs, rolled, Label { title: "Tea", seed: 1, story: [] }, Format { turns: 1 })
  printed = svg.split_text(`<use href="#mug`).list()[1..].map(rest => rest[..1])
  expect printed.join("") == "202202202"
  expect [0, 1, 2].map(place => svg.count("id=\"mug{place}\"")) == [1, 0, 1]
}

test "a tile is the repeat just once, with the seed and the story in place of the selvages" {
  mugs = [Mug(:indigo, 2400, random.new(1)), Mug(:crimson, 800, random.new(1))]
  label = Label { title: "Tea & Co", seed: 7, story: ["[1] <Oops>.", "[2] Again."] }
  svg = unroll(mugs, [], label, Format { turns: 1, is_tile: true })
  expect svg.contains(`width="400" height="320" viewBox="0 0 4000 3200"`)
  expect svg.contains("<title>Tea &amp; Co</title>")
  expect svg.contains("<desc>Seed 7. [1] &lt;Oops&gt;. [2] Again.</desc>")
  expect svg.count(`<use href="#mug`) == 2 and not svg.contains("<text")
}
