# Debrief: Friday, just before the sale

- Date: Monday
- Length: 17:13
- Clues answered: 6 of 6
- Median response: 1:00

| Clue | Due | Read out | Response time | Outcome |
|-|-:|-:|-:|-|
| The pager goes off | 0:00 | – | – | Dropped |
| First complaint | 1:15 | 2:14 | – | Already dealt with |
| Timeouts at two seconds | 1:22 | 3:02 | 9:13 (1:51 skipped) | Check recent deploys |
| A confident guess | 2:30 | 3:41 | – | Needed no answer |
| Called out in public | 4:00 | 4:10 | 6:10 (1:51 skipped) | Update the status page |
| The sale is coming | 6:30 | 7:11 | 0:50 | Answered off the script |
| Support is drowning | 7:20 | 9:09 | 1:11 | Update the status page |
| The boss has heard | 8:30 | – | – | Withdrawn (Card payments: going through) |
| Green again | 10:41 | 17:08 | – | Needed no answer |
| The crowd arrives | 12:20 | – | – | Withdrawn (Card payments: going through) |
| It's back | 12:21 | 12:33 | 0:27 | Roll back release 4.12 |
| This morning's release | 12:35 | 12:39 | 0:21 | Roll back release 4.12 |
| A reporter calls | 15:00 | – | – | Withdrawn (Card payments: going through) |
| A happy ending | 16:30 | – | – | Not read out |

## Timeline

- 0:07 **Backstage** Put off “The pager goes off” for a minute
- 1:07 **Team** Check the dashboards
- 1:23 **Backstage** Dropped “The pager goes off”
- 1:40 **Team** Brief the support team
- 2:14 **News** First complaint
- 2:39 **Team** Turn off automatic retries
- 2:39 **System** Automatic retries: off
- 3:02 **News** Timeouts at two seconds
- 3:41 **News** A confident guess
- 4:10 **News** Called out in public
- 4:39 **Backstage** “Paylane lifts the throttle” didn't happen (Paylane: accepting us)
- 4:39 **Backstage** Skipped to 6:30
- 5:00 **Backstage** “Retries charge people twice” didn't happen (Automatic retries: off)
- 7:00 **System** Support is overrun
- 7:00 **System** Support queue: overflowing
- 7:11 **News** The sale is coming
- 7:20 **Backstage** Held “Support is drowning” from a swamped team
- 7:29 **Team** Update the leadership
- 8:01 **Team** Something unscripted, which answered “The sale is coming” in 0:50
- 9:09 **News** Support is drowning
- 9:09 **Backstage** Held “The boss has heard” from a swamped team
- 9:30 **Backstage** “Paylane throttles the retries” didn't happen (Automatic retries: off)
- 9:41 **Team** Restart the checkout servers
- 10:20 **Team** Update the status page, which answered “Called out in public” in 6:10 and “Support is drowning” in 1:11
- 10:20 **System** Status page: up to date
- 10:26 **System** The restart brings a respite
- 10:26 **System** Card payments: going through
- 10:26 **Backstage** Withdrew “The boss has heard” (Card payments: going through)
- 10:46 **Backstage** Began to hold the news
- 10:46 **Backstage** Held “Green again” from a swamped team
- 12:00 **System** The sale email starts to go out
- 12:00 **System** Traffic: surging
- 12:11 **System** The respite ends
- 12:11 **System** Card payments: failing
- 12:11 **Backstage** Delayed “Green again” (Card payments: failing)
- 12:15 **Team** Check recent deploys, which answered “Timeouts at two seconds” in 9:13
- 12:20 **Backstage** Held “The crowd arrives” from a swamped team
- 12:33 **News** It's back
- 12:39 **News** This morning's release
- 12:50 **System** The support queue drains
- 12:50 **System** Support queue: coping
- 13:00 **Team** Roll back release 4.12, which answered “It's back” in 0:27 and “This morning's release” in 0:21
- 13:15 **Backstage** Skipped to 15:00
- 15:00 **System** The rollback finishes
- 15:00 **System** Release 4.12: rolled back
- 15:00 **Backstage** Held “A reporter calls” from a swamped team
- 15:03 **Backstage** Skipped to 15:30
- 15:30 **System** Payments recover on the old release
- 15:30 **System** Card payments: going through
- 15:30 **Backstage** Withdrew “The crowd arrives” (Card payments: going through)
- 15:30 **Backstage** Withdrew “A reporter calls” (Card payments: going through)
- 15:37 **Team** Stop the sale email
- 15:37 **System** Sale email: stopped
- 15:58 **Note** Noted
- 16:30 **Backstage** Held “A happy ending” from a swamped team
- 16:49 **Backstage** Stopped holding the news
- 17:07 **System** The surge dies down
- 17:07 **System** Traffic: normal
- 17:08 **News** Green again
