title: Six-pointed snowflake
sheet square 200
colors white #bcdcf5

fold 0,-100 to 0,100: Fold the bottom edge up to the top
fold 80@10 along 0,0 100@60: Fold the right third across, from the middle of the crease
fold 80@170 along 0,0 100@120 behind: Fold the left third behind
fold 90@120 to 90@60: Fold the wedge in half
trim 10,110 along 98@90 66@60: Cut off the ragged top at a slant

# The wedge now lies between 60 and 90 degrees.
snip 56@59 4,66 13,85 40,70: Cut a deep notch from the right, to leave a branch
snip 30@59 4,38 4,48 19,54 21,48 11,42 40@59: Cut a second notch below it
snip -1,72 4,81 -1,90: Take a sliver from the left edge
snip -1,15 5,25 -1,33: Take another near the point
trim 0,0 along 7@90 12@60: Nip off the point
