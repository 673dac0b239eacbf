title: Paper dart
sheet rectangle 210 297

fold -105,148.5 to 0,43.5: Fold the left corner to the middle
fold 105,148.5 to 0,43.5: Fold the right corner to meet it
fold -105,43.5 to 0,0: Fold the left slope to the middle
fold 105,43.5 to 0,0: Fold the right slope to meet it
fold -50,0 to 50,0: Fold it in half
# Each wing takes along the nose corner that's wrapped inside it.
fold top flap at 100,-140 along 20,0 20,100: Fold the wing down
fold bottom flap at 100,-140 along 20,0 20,100 behind: Fold the other wing back
