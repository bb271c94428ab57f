# Debrief: Tangle

- Date: Monday
- Length: 2:12
- Clues answered: 2 of 4
- Median response: 0:10

| Clue | Due | Read out | Response time | Outcome |
|-|-:|-:|-:|-|
| I1 | 0:05 | 0:52 | 0:17 | A2 |
| I2 | 0:23 | – | – | Dropped |
| I2 (2) | 0:42 | – | – | Dropped |
| I1 (2) | 0:58 | 1:05 | 0:04 | A2 |
| I1 (3) | 1:11 | 1:21 | – | Set aside unanswered |
| I1 (4) | 1:27 | 1:28 | – | Unanswered |

## Timeline

- 0:05 **Backstage** Delayed “I1” (F1: Down)
- 0:10 **System** C1
- 0:23 **Team** A0
- 0:23 **System** F1: Up
- 0:23 **System** F0: Down
- 0:23 **Backstage** Delayed “I1” (F0: Down)
- 0:23 **Backstage** Dropped “I2”
- 0:42 **Team** A0
- 0:43 **Team** A1
- 0:43 **System** F0: Up
- 0:52 **News** I1
- 0:53 **Backstage** Put off “I2 (2)” for a minute
- 0:57 **Note** Noted
- 0:59 **Backstage** Set aside “I1”
- 1:04 **Team** A1
- 1:05 **News** I1 (2)
- 1:05 **Team** A0
- 1:05 **System** F0: Down
- 1:07 **Team** A1
- 1:07 **System** F0: Up
- 1:09 **Team** A2, which answered “I1” in 0:17 and “I1 (2)” in 0:04
- 1:17 **Backstage** Began to hold the news
- 1:21 **News** I1 (3)
- 1:24 **Backstage** Set aside “I1 (3)”
- 1:28 **News** I1 (4)
- 1:35 **Backstage** Stopped holding the news
- 1:42 **Backstage** Skipped to 1:53
- 2:03 **Backstage** Dropped “I2 (2)”
