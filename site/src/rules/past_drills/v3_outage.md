# Debrief: Outage

- Date: Monday
- Length: 1:50
- Clues answered: 2 of 2
- Median response: 0:12

| Clue | Due | Read out | Response time | Outcome |
|-|-:|-:|-:|-|
| Complaint | 0:05 | 0:24 | 0:09 | Apologize |
| Alarm | 0:10 | 0:15 | 0:15 | Roll back |
| Boss | 0:44 | – | – | Not read out |
| Thanks | 0:50 | – | – | Not read out |
| Complaint (2) | 1:04 | – | – | Withdrawn (Payments: Up) |

## Timeline

- 0:02 **Backstage** Began to hold the news
- 0:05 **Backstage** Brought “Complaint” forward
- 0:08 **Backstage** Put off “Complaint” for a minute
- 0:10 **Backstage** Held “Alarm” from a swamped team
- 0:12 **Backstage** Brought “Alarm” forward
- 0:15 **News** Alarm
- 0:20 **Backstage** Brought “Complaint” forward
- 0:24 **News** Complaint
- 0:30 **Team** Roll back, which answered “Alarm” in 0:15
- 0:33 **Team** Apologize, which answered “Complaint” in 0:09
- 0:50 **Backstage** Delayed “Thanks” (Payments: Down)
- 1:04 **Backstage** Held “Complaint (2)” from a swamped team
- 1:10 **Backstage** Brought “Complaint (2)” forward
- 1:30 **System** Recovery
- 1:30 **System** Payments: Up
- 1:30 **Backstage** Held “Thanks” from a swamped team
- 1:30 **Backstage** Withdrew “Complaint (2)” (Payments: Up)
- 1:40 **Backstage** “Overflow” didn't happen (Payments: Up)
