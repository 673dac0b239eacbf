title: Spring roll wrapper
sheet polygon 0,-140 140,0 0,140 -140,0
colors #fbeecb #e8b565

fold 0,-140 to 0,20: Fold the bottom corner up over the filling
fold -140,0 to 30,0: Fold the left corner in
fold 140,0 to -30,0: Fold the right corner over it
fold top flap at -30,0 to 30,0: Turn back the tip of the top flap
fold 0,-80 to 0,30: Roll it up once
fold 0,-25 to 0,85: Roll it again
fold 0,140 to 0,30: Wet the last corner, and press it down
