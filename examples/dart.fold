title: Paper dart
sheet rectangle 210 297

mark Nose at 0,148.5
mark Tail at 0,-148.5
mark A near -100,150
mark B near 100,150
fold A onto Nose Tail about Nose: Fold the left corner to the middle
fold B onto Nose Tail about Nose: Fold the right corner to meet it
mark C near -100,40
mark D near 100,40
fold C onto Nose Tail about Nose: Fold the left slope to the middle
fold D onto Nose Tail about Nose: Fold the right slope to meet it
mark L near -100,-150
mark R near 100,-150
fold L to R: Fold it in half
fold top flap at L onto Nose Tail: Fold the wing down
fold bottom flap at R onto Nose Tail behind: Fold the other wing back
