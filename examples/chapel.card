title Chapel
card width 120 height 100   # closed, so the sheet is 120 x 200

block nave width 50 height 40 depth 25
block aisle x 35 width 20 height 22 depth 25 mirrored
block tower on nave width 18 height 35 depth 14

window on nave width 14 height 24 pointed
window on aisle up 6 width 4 height 10 across 2 gap 3 arched
window on tower up 20 width 10 height 10 round
