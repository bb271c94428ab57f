# Debrief: Tangle

- Date: Monday
- Length: 1:55
- Clues answered: 2 of 2
- Median response: 0:19

| Clue | Due | Read out | Response time | Outcome |
|-|-:|-:|-:|-|
| I2 | 0:10 | 0:11 | 0:16 (0:04 skipped) | A1 |
| I0 | 0:16 | 0:30 | – | Already dealt with |
| I2 (2) | 0:17 | – | – | Withdrawn (F1: Down) |
| I0 (2) | 0:36 | 0:42 | – | Already dealt with |
| I0 (3) | 0:48 | 0:51 | 0:22 | Answered off the script |
| I0 (4) | 0:57 | – | – | Dropped |

## Timeline

- 0:00 **Backstage** “C2” didn't happen (F1: Up)
- 0:01 **Backstage** Skipped to 0:10
- 0:11 **News** I2
- 0:12 **Backstage** Skipped to 0:16
- 0:16 **Backstage** Held “I0” from a swamped team
- 0:17 **Backstage** Held “I2 (2)” from a swamped team
- 0:27 **Team** A1, which answered “I2” in 0:16
- 0:30 **News** I0
- 0:38 **Team** A1
- 0:39 **Backstage** Put off “I2 (2)” for a minute
- 0:42 **News** I0 (2)
- 0:44 **Team** A2
- 0:44 **System** F1: Down
- 0:45 **Backstage** “C0” didn't happen (F0: Up)
- 0:51 **News** I0 (3)
- 0:57 **Backstage** Held “I0 (4)” from a swamped team
- 0:59 **System** C1
- 0:59 **System** F2: Down
- 1:03 **Backstage** Dropped “I0 (4)”
- 1:06 **Backstage** “C0” didn't happen (F0: Up)
- 1:13 **Team** Something unscripted, which answered “I0 (3)” in 0:22
- 1:14 **Team** A1
- 1:22 **Team** A1
- 1:23 **Team** A2
- 1:31 **Note** Noted
- 1:37 **Team** A0
- 1:38 **System** C1
- 1:39 **Backstage** Withdrew “I2 (2)” (F1: Down)
- 1:48 **Team** A2
- 1:48 **Note** Noted
