# One tap, and the rest follows. It springs a trap, which upsets the pepper, and the sneeze fires
# Ada's handle down the whole shelf. When it reaches Edna, another trap starts the fumbling.
title "One Sneeze"
seed 12

shelve an indigo mug called Ada
shelve a cream eggcup called Bo
shelve a crimson mug called Cyril
shelve a cream eggcup called Dot
shelve a marigold mug called Edna
shelve an indigo eggcup called Fitz

paint Ada with a thick crimson spiral, size 88, turn 17
paint Cyril with a thick indigo fan, size 55, turn 17, tilt 90
paint Edna with a thick crimson spot, size 86, turn 17
paint Edna with a thick cream spot, size 46, turn 17
paint Bo, Dot and Fitz with 5 thick marigold waves, size 74

mishap fumble {
  repeat 2 times { tap it }
  rub cream into it
}

mishap pepper {
  when Edna cracks {
    rub marigold into Ada and Cyril
    rub indigo into Edna
    rub crimson
    fumble at Ada, Cyril and Edna
  }
  sneeze
}

when Fitz cracks { pepper at Ada }
tap Fitz
rub indigo
