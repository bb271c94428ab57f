# Debrief: Tangle

- Date: Monday
- Length: 1:52
- Clues answered: 0 of 0
- Median response: –

| Clue | Due | Read out | Response time | Outcome |
|-|-:|-:|-:|-|
| I0 | 0:10 | 0:28 | – | Already dealt with |
| I1 | 0:10 | – | – | Not read out |
| I2 | 0:15 | – | – | Withdrawn (F1: Down) |

## Timeline

- 0:00 **Backstage** “C1” didn't happen (F0: Down)
- 0:00 **System** C2
- 0:04 **Backstage** Began to hold the news
- 0:06 **Backstage** Skipped to 0:10
- 0:10 **Backstage** Held “I0” from a swamped team
- 0:10 **Backstage** Delayed “I1” (F1: Down)
- 0:15 **Backstage** Withdrew “I2” (F1: Down)
- 0:18 **Team** A2
- 0:18 **System** F2: Down
- 0:23 **Backstage** Stopped holding the news
- 0:28 **News** I0
- 0:58 **Team** A1
- 1:05 **Team** A0
- 1:19 **Note** Noted
- 1:24 **Backstage** Put off “I1” for a minute
- 1:36 **Note** Noted
