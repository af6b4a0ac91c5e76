# All the glaze is clear, so there's nothing on this cloth but clay and cracks.
title "Bare Bones"
seed 3

shelve an indigo tankard called Midnight
shelve an indigo cup called Dusk
shelve an indigo mug called Moth
shelve an indigo cup called Dawn

paint Midnight with a thick spiral, size 92
paint Midnight with a thick spot, size 22, turn 50, up 86
paint Midnight with a thick spot, size 22, turn 50, up 14
paint Dusk and Dawn with 5 thick leaves, size 90, tilt 35
paint Moth with a thick fan, size 86

mishap shudder {
  tap it
  rub cream into it
  tap it
  rub marigold into it
  repeat 2 times { tap it }
  rub crimson into it
}

muffle all
tap Dusk and Dawn
rub marigold
shudder at all
