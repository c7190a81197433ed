# An oak with a cavity toward the east, and a wound in the southeast. Lengths are in cm.
angle  radius  thickness
0      41      14
40     43      8
85     42      4.5
110    40      4
130    39      open
150    40      6
200    42      13
245    44      21
290    42      24
325    40      19
