# Debrief: Tangle

- Date: Monday
- Length: 2:11
- Clues answered: 2 of 2
- Median response: 0:13

| Clue | Due | Read out | Response time | Outcome |
|-|-:|-:|-:|-|
| I0 | 0:15 | 0:26 | – | Already dealt with |
| I1 | 0:23 | 0:37 | 0:04 | A0 |
| I0 (2) | 0:32 | 0:38 | – | Already dealt with |
| I2 | 0:36 | – | – | Withdrawn (F1: Down) |
| I1 (2) | 0:43 | 0:49 | 0:23 | Answered off the script |
| I0 (3) | 0:44 | – | – | Dropped |
| I2 (2) | 1:28 | – | – | Withdrawn (F1: Down) |

## Timeline

- 0:15 **Backstage** Delayed “I0” (F2: Down)
- 0:15 **Team** A0
- 0:15 **System** F0: Down
- 0:18 **Team** A1
- 0:19 **Backstage** Skipped to 0:23
- 0:26 **Team** A2
- 0:26 **System** F2: Up
- 0:26 **News** I0
- 0:30 **System** C0
- 0:30 **System** C2
- 0:30 **Team** A1
- 0:30 **System** F2: Down
- 0:32 **Backstage** Delayed “I0 (2)” (F2: Down)
- 0:34 **Team** A2
- 0:34 **System** F2: Up
- 0:36 **System** C1
- 0:36 **Backstage** Withdrew “I2” (F1: Down)
- 0:37 **News** I1
- 0:37 **Backstage** Held “I0 (2)” from a swamped team
- 0:37 **Backstage** Set aside “I1”
- 0:38 **News** I0 (2)
- 0:41 **Team** A0, which answered “I1” in 0:04
- 0:41 **System** F2: Down
- 0:44 **Backstage** Delayed “I0 (3)” (F2: Down)
- 0:48 **System** C1
- 0:48 **System** F2: Up
- 0:49 **News** I1 (2)
- 0:49 **Backstage** Held “I0 (3)” from a swamped team
- 0:56 **System** C2
- 0:57 **Backstage** Dropped “I0 (3)”
- 1:12 **Team** Something unscripted, which answered “I1 (2)” in 0:23
- 1:18 **Team** A2
- 1:19 **Team** A2
- 1:28 **Backstage** Withdrew “I2 (2)” (F1: Down)
- 1:49 **Team** A1
- 1:49 **System** F2: Down
