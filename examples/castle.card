title Castle
card width 180 height 120 corners 10

# The clock reaches up from the hall's front into its gable.
block hall width 56 height 56 depth 28
roof on hall width 48 height 24
window on hall up 53 width 13 height 13 round
window on hall up 33 width 6 height 14 across 4 gap 6 pointed

block rampart x 43 width 30 height 32 depth 22 mirrored
roof on rampart width 4 height 5 across 3 gap 4.5 square
window on rampart up 14 width 2 height 10 across 2 gap 8

block tower x 70 width 24 height 62 depth 26 mirrored
roof on tower width 18 height 17 dome
window on tower up 64 width 5 height 9 arched
window on tower up 16 width 6 height 13 rows 2 gap 10 arched

block gate width 36 height 24 depth 42
roof on gate width 4 height 4 across 5 gap 4 square
window on gate width 14 height 19 arched
