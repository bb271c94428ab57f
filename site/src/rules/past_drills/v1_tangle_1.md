# Debrief: Tangle

- Date: Monday
- Length: 1:52
- Clues answered: 1 of 1
- Median response: 0:15

| Clue | Due | Read out | Response time | Outcome |
|-|-:|-:|-:|-|
| I2 | 0:00 | 0:06 | – | Needed no answer |
| I0 | 0:05 | 0:08 | 0:15 (0:01 skipped) | Answered off the script |
| I1 | 0:15 | – | – | Dropped |

## Timeline

- 0:03 **Team** A2
- 0:05 **Backstage** “C1” didn't happen (F1: Up)
- 0:06 **News** I2
- 0:08 **News** I0
- 0:13 **System** C2
- 0:13 **System** F1: Down
- 0:14 **Backstage** Skipped to 0:15
- 0:15 **Backstage** Held “I1” from a swamped team
- 0:18 **System** C0
- 0:18 **System** F0: Up
- 0:18 **System** F1: Up
- 0:18 **Backstage** Delayed “I1” (F0: Up)
- 0:23 **Team** Something unscripted, which answered “I0” in 0:15
- 0:29 **Backstage** Began to hold the news
- 0:38 **Backstage** Put off “I1” for a minute
- 0:38 **Note** Noted
- 0:45 **Team** A1
- 1:06 **Backstage** Stopped holding the news
- 1:47 **Backstage** Dropped “I1”
