title: A corner at the spine
sheet rectangle 240 160

fold -120,0 to 120,0: Close the card
fold top 1 at 120,80 to 75,35: Turn down the cover's loose corner
fold top 1 at 0,-80 to 60,-20: Turn up the cover's corner at the spine
