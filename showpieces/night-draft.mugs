# Somebody left the window open. The streaks come first, so they have the ground to themselves.
title "Night Draft"
seed 21

shelve a crimson tankard called Gale
shelve a marigold tankard called Gus

paint Gale with an indigo fan, size 52, up 60, tilt 20
paint Gale with a crimson spot, size 24, up 30, turn 97
paint Gale with an indigo leaf, size 44, up 26, turn 45, tilt 330
paint Gus with a crimson fan, size 52, up 60, turn 50, tilt 340
paint Gus with a cream spot, size 24, up 30, turn 53
paint Gus with a cream leaf, size 44, up 26, turn 5, tilt 30

muffle Gus
open the window on all
rub marigold into Gale
rub indigo into Gus
repeat 2 times { tap all }
rub cream into Gale
rub marigold into Gus
