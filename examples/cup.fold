title: Paper cup
sheet polygon 0,-100 100,0 0,100 -100,0
colors #fffaf0 #7fc8a9

mark S at 0,-100
mark T at 0,100
mark L at -100,0
mark R at 100,0
fold S to T: Fold the bottom corner up to the top
fold top 1 at S onto R L about R: Lay the right edge on the base
unfold: Open it again, to leave a crease
mark X near -40,60
fold R to X: Take the right corner to the end of that crease
mark Y near 40,60
fold L to Y: Take the left corner across to the right
fold top 1 at S along X Y: Turn down the front point alone
flip
fold T along X Y: Turn down the other point
