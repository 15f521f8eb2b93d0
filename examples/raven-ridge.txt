Raven Ridge: 5400 m, in fair conditions

Forward: 506 m of ascent, as tiring as 9774 m on the flat
  effort 3, demanding
    1800 m to 4300 m: sustained climb
  footing 4, hard
    4800 m to 4830 m (Summit ridge): awkward descent
  exposure 4, hard
    4600 m to 4640 m (Raven's Step): ledge
  sustained climbs
    1800 m to 4300 m: 424 m at 16%, grade 3
  awkward descents
    4800 m to 4830 m: 16 m at 53%, grade 4

Backward: 16 m of ascent, as tiring as 6681 m on the flat
  effort 1, easy
  footing 4, hard
    4000 m to 4300 m (Scree fan): scree
  exposure 4, hard
    4600 m to 4640 m (Raven's Step): ledge
  awkward descents
    4000 m to 4300 m: 85 m at 28%, grade 2

There and back: 522 m of ascent, as tiring as 16455 m on the flat
  effort 3, demanding
  footing 4, hard
  exposure 4, hard

Sections, forward / backward
  name            from  length  footing  exposure
  Valley track     0 m  1800 m    1 / 1     1 / 1
  Larch wood    1800 m  2200 m    2 / 2     1 / 1
  Scree fan     4000 m   300 m    3 / 4     1 / 1
  Shoulder      4300 m   300 m    1 / 1     2 / 2
  Raven's Step  4600 m    40 m    2 / 2     4 / 4
  Summit ridge  4640 m   760 m    4 / 3     1 / 1
