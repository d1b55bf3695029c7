# The reports that come from the tower's real faults. The page isn't told which these are.
# Date | door | symptom | days until it was marked fixed | description

# Drain stack B is cracked, and blocks about twice a year.
2025-03-03 | 104 | slow_drain | 2 | Gray water comes up through the bath plughole every evening.
2025-03-06 | 207 | sewage_smell | 9 | The bathroom smells of drains even with the fan on.
2025-03-11 | 406 | slow_drain | 4 | The sink gurgles and takes half an hour to empty.
2025-03-17 | 703 | damp_ceiling | 12 | A brown ring has appeared on the bathroom ceiling.
2025-09-08 | 104 | slow_drain | 3 | The bath is filling with other people's water again.
2025-09-10 | 303 | sewage_smell | 6 | A foul smell from behind the toilet, worst in the morning.
2025-09-16 | 104 | wet_floor | 1 | The toilet overflowed in the night. The hall carpet is ruined.
2025-09-19 | 504 | slow_drain | 8 | Nothing drains when the neighbors run their washing machines.
2025-09-25 | 702 | damp_ceiling | 15 | Paint is bubbling on the ceiling beside the boxed-in pipe.
2026-02-16 | 104 | slow_drain | 2 | Third time now. Black sludge in the bath, and we have a baby.
2026-02-20 | 207 | sewage_smell | 5 | The smell is back. We keep the bathroom door taped shut.
2026-02-25 | 406 | slow_drain | 3 | The plumber blamed cooking fat. I don't fry anything.
2026-03-02 | 504 | wet_floor | 6 | Water seeps out from under the pipe casing.
2026-03-05 | 703 | damp_ceiling | 4 | The stain they painted over has come through again, and it drips.
2026-03-09 | 808 | slow_drain | 7 | The shower tray fills to my ankles.
2026-03-13 | 703 | damp_ceiling | 20 | Wet again already. The new paint never even dried.
2026-03-18 | 1007 | sewage_smell | 10 | The whole hallway smells like a sewer.
2026-03-24 | 1206 | slow_drain | 5 | The toilet rises to the rim before it goes down.
2026-10-05 | 104 | slow_drain | 4 | Backing up again. We are washing at my sister's.
2026-10-09 | 303 | sewage_smell | open | The same smell as last autumn. My son won't use the bathroom.
2026-10-15 | 608 | slow_drain | 6 | Dirty water comes up in the kitchen sink overnight.
2026-10-21 | 702 | damp_ceiling | open | A piece of wet plaster fell into the bath.
2026-10-26 | 904 | sewage_smell | open | A smell of drains in the airing cupboard.

# The cladding has come loose high on the west wall, and lets in each winter's storms.
2025-01-24 | 1301 | window_leak | 7 | Rain ran down the inside of the bedroom window in the storm.
2025-01-28 | 1203 | damp_wall | 14 | The wallpaper on the end wall is wet to the touch.
2025-02-04 | 1101 | mold | 10 | Black mold behind the wardrobe.
2025-11-14 | 1301 | window_leak | 5 | The new sealant made no difference. Towels on the sill all night.
2025-11-17 | 1306 | damp_wall | 18 | A wet patch the size of a door, whenever the wind is from the west.
2025-11-23 | 1204 | damp_wall | 11 | The plaster is crumbling beside my bed.
2025-12-01 | 1101 | mold | 9 | The mold is back. We were told to open a window.
2025-12-05 | 1106 | mold | 12 | Mold along the baseboard in the children's room.
2026-11-20 | 1301 | window_leak | 6 | A third winter with a bucket under the window.
2026-11-26 | 1203 | damp_wall | open | The end wall is soaked, and the socket on it crackles.
2026-12-02 | 1106 | mold | open | The mold has spread to the mattress. My daughter has asthma.
2026-12-08 | 1101 | mold | open | We have thrown out the wardrobe and half of what was in it.

# Rain pools on the main roof.
2025-06-12 | 1401 | damp_ceiling | 8 | Dripping through the light fitting after the thunderstorm.
2025-06-13 | 1405 | damp_ceiling | 13 | A damp line right across the living room ceiling.
2025-06-20 | 1402 | mold | 16 | Spots of mold on the hall ceiling.
2026-07-21 | 1401 | damp_ceiling | 9 | Dripping in the same place. I have turned off the lights.
2026-07-22 | 1406 | damp_ceiling | 20 | The kitchen ceiling is sagging.
2026-07-27 | 1405 | damp_ceiling | open | The line on the ceiling is back, and wider.
2026-08-03 | 1402 | damp_wall | 12 | Water tracks down from the top corner of the bedroom.

# The waste pipe under one bath leaks into the home below.
2025-05-06 | 506 | damp_ceiling | 10 | The bathroom ceiling is damp at the same time each evening.
2025-05-09 | 602 | wet_floor | 5 | A puddle creeps out from under the bath panel.
2026-01-12 | 602 | wet_floor | 4 | The floor is wet after every bath, however careful we are.
2026-01-15 | 506 | damp_ceiling | 14 | Damp again. The inspector says he checked upstairs and found it dry.
2026-08-24 | 506 | damp_ceiling | open | The ceiling is soft enough to push a finger through.
2026-08-27 | 506 | damp_ceiling | open | Nobody has come. It is dripping now.
2026-08-30 | 602 | wet_floor | open | The boards beside the bath have started to rot.

# A broken downpipe soaks the foot of the north wall.
2025-10-13 | 107 | damp_wall | 12 | A tide mark is climbing the living room wall.
2025-10-20 | 203 | mold | 7 | Mold all around the window frame.
2025-10-24 | 307 | damp_wall | 15 | The wall under the window never dries.
2026-05-04 | 107 | damp_wall | 21 | The tide mark is back, and higher than before.
2026-05-08 | 202 | damp_wall | 9 | I can hear water running down the outside wall.
2026-05-15 | 203 | mold | open | They wiped it with bleach last time. It is all back.

# The terrace's outlet was blocked once, and was properly cleared.
2025-07-28 | 1001 | damp_ceiling | 6 | Water is coming through the bedroom ceiling since the downpour.
2025-07-29 | 1008 | damp_ceiling | 5 | A spreading stain over the sofa.
