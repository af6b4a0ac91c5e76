title "First Crack"

shelve a marigold tankard called Otto
shelve an indigo cup called Pip

paint Otto with a thick crimson spiral, size 90
paint Pip with 2 thick cream fans, size 70

open the window            # Otto cracks, and his ping startles Pip
rub indigo into Otto
rub crimson into Pip
drop a cold spoon in Otto  # new cracks stop at the old ones
rub marigold               # and only they take this dye
