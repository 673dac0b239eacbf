title: A flap under a flap
sheet rectangle 240 120

fold -120,0 to 20,0: Fold the left end in
fold 120,0 to 0,0: Fold the right end over it
fold top flap at -20,0 along -50,0 -50,1: Open the left end again
