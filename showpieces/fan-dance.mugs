# One good fan makes the whole cloth. It's rolled twice, the second time mirrored and dropped by
# half a turn, so the rows lean against each other. One border goes under both, once upside down.
title "Fan Dance"
seed 4

shelve a marigold tankard called Ama
shelve an indigo eggcup called Hem

paint Ama with a thick indigo fan, size 66, up 56, turn 3, tilt 24
paint Ama with a thick crimson fan, size 46, up 47, turn 99, tilt 24
paint Ama with a thick cream fan, size 22, up 36, turn 94, tilt 24
paint Ama with a thick crimson spot, size 24, up 15, turn 36
paint Ama with a thick cream spot, size 10, up 15, turn 36
paint Hem with 4 thick cream fans, size 76, up 52
paint Hem with 4 thick marigold spots, size 36, up 26, turn 50

roll Ama
roll Hem
roll Ama, turn 50, mirrored
roll Hem, upturned

muffle Hem
tap all
rub cream into Ama
rub crimson into Hem
open the window on Ama
rub crimson into Ama
tap all
rub indigo into Ama
rub marigold
