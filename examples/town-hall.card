title Town hall
card width 180 height 120

block hall width 76 height 46 depth 32
window on hall up 29 width 6 height 12 across 7 gap 4 arched
window on hall x 26 up 8 width 6 height 13 across 2 gap 4 mirrored

# Each of the wings' windows has four panes.
block wing x 56 width 36 height 32 depth 24 mirrored
window on wing x 8 up 5 width 3 height 4 across 2 rows 2 gap 2 mirrored
window on wing x 8 up 19 width 3 height 4 across 2 rows 2 gap 2 mirrored
block chimney on wing x 8 width 6 height 9 depth 14

block attic on hall width 52 height 10 depth 25
window on attic up 3 width 4 height 4 across 6 gap 4 round
block tower on attic width 24 height 26 depth 19
window on tower up 8 width 14 height 14 round
block belfry on tower width 16 height 16 depth 14
window on belfry up 3 width 4 height 10 across 2 gap 2.5 pointed
block spire on belfry width 5 height 10 depth 9

block porch width 30 height 25 depth 39
window on porch up 6 width 12 height 16 arched
window on porch x 10.5 up 9 width 3 height 11 mirrored
block top-step width 24 height 6 depth 45
block bottom-step width 34 height 3 depth 50
