import random

test "a short shelf is printed again until the cloth is wide enough" {
  svg = unroll([Mug(:indigo, 2400, random.new(1)), Mug(:crimson, 800, random.new(1))], 3)
  expect svg.contains(`width="1200" height="960"`)
  expect svg.count(`<use href="#mug0"`) == 3
  expect svg.contains(`<use href="#mug1" y="8800"/>`)
}
