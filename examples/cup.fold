title: Paper cup
sheet polygon 0,-100 100,0 0,100 -100,0
colors #fffaf0 #7fc8a9

fold 0,-100 to 0,100: Fold the bottom corner up to the top
fold 100,0 to -41.42,58.58: Take the right corner across to the left edge
fold -100,0 to 41.42,58.58: Take the left corner across to the right
fold top 1 at 0,100 to 0,17.16: Turn down the front point alone
flip
fold 0,100 to 0,17.16: Turn down the other point
