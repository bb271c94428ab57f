# Debrief: Tangle

- Date: Monday
- Length: 3:20
- Clues answered: 0 of 2
- Median response: –

| Clue | Due | Read out | Response time | Outcome |
|-|-:|-:|-:|-|
| I0 | 0:25 | 0:37 | – | Set aside unanswered |
| I2 | 0:42 | – | – | Not read out |
| I1 | 0:47 | 3:11 | – | Unanswered |

## Timeline

- 0:00 **Backstage** “C2” didn't happen (F2: Down)
- 0:05 **System** C1
- 0:05 **System** F0: Down
- 0:05 **System** F0: Up
- 0:18 **Note** Noted
- 0:25 **Team** A0
- 0:25 **System** F1: Down
- 0:37 **News** I0
- 0:37 **System** C0
- 0:37 **System** F1: Up
- 0:37 **System** F2: Up
- 0:39 **Note** Noted
- 0:41 **Backstage** Set aside “I0”
- 0:42 **Backstage** Delayed “I2” (F1: Up)
- 1:04 **Backstage** Put off “I1” for a minute
- 1:12 **Backstage** Skipped to 2:04
- 2:04 **Backstage** Put off “I1” for a minute
- 2:22 **Backstage** Skipped to 3:04
- 3:11 **News** I1
