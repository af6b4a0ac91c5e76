import random

test "a short shelf is printed again until the cloth is wide enough, between its selvages" {
  mugs = [Mug(:indigo, 2400, random.new(1)), Mug(:crimson, 800, random.new(1))]
  svg = unroll(mugs, Label { title: "Tea", seed: 1, story: ["Oops."] }, 3)
  expect svg.contains(`width="1200" height="1051"`)
  expect svg.count(`<use href="#mug0"`) == 3
  expect svg.contains(`<use href="#mug0" y="500"/>`)
  expect svg.contains(`<use href="#mug1" y="9300"/>`)
  expect svg.contains(`translate(0 10100)`)
}
