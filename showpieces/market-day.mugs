# Sunbursts and scallops. The spoon lands in the middle of the sun before anything else has cracked
# it, so its rays run all the way to the edge.
title "Market Day"
seed 7

shelve an indigo tankard called Otto
shelve a crimson eggcup called Pip
shelve a marigold mug called Bess
shelve a crimson eggcup called Dot

paint Otto with a thick crimson spot, size 88
paint Otto with a thick marigold spot, size 66
paint Otto with a thick cream leaf, size 34, turn 50, up 80
paint Otto with a thick cream leaf, size 34, turn 50, up 20, tilt 180
paint Otto with a thick marigold spot, size 9, turn 50
paint Pip and Dot with 8 thick cream spots, size 62
paint Bess with 2 thick indigo fans, size 44, up 73
paint Bess with 2 thick crimson fans, size 44, up 27, turn 50, tilt 180

drop a cold spoon in Otto
rub indigo into Otto, Pip and Dot
rub cream into Bess
tap Otto and Bess
rub crimson into Otto
rub indigo
repeat 2 times { tap Otto }
rub cream into Otto
rub marigold
