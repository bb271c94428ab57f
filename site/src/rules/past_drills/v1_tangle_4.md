# Debrief: Tangle

- Date: Monday
- Length: 2:09
- Clues answered: 2 of 2
- Median response: 1:13

| Clue | Due | Read out | Response time | Outcome |
|-|-:|-:|-:|-|
| I2 | 0:05 | 0:08 | 1:35 (0:32 skipped) | A1 |
| I1 | 0:10 | 1:29 | – | Already dealt with |
| I0 | 0:49 | 0:52 | 0:51 (0:23 skipped) | A1 |

## Timeline

- 0:00 **Backstage** “C1” didn't happen (F2: Down)
- 0:07 **Team** A0
- 0:07 **System** F2: Up
- 0:08 **News** I2
- 0:10 **Backstage** Delayed “I1” (F0: Up)
- 0:15 **Backstage** “C2” didn't happen (F1: Up)
- 0:25 **Backstage** Put off “I1” for a minute
- 0:39 **Team** A2
- 0:39 **System** F0: Down
- 0:40 **Backstage** Skipped to 0:49
- 0:52 **News** I0
- 1:02 **Backstage** Skipped to 1:25
- 1:29 **News** I1
- 1:41 **Note** Noted
- 1:43 **Team** A1, which answered “I2” in 1:35 and “I0” in 0:51
- 1:43 **System** F2: Down
- 1:43 **System** F0: Up
- 1:43 **System** C0
- 1:43 **System** F2: Up
- 1:43 **System** F1: Down
