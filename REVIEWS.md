# Reviews

## 2027-01-08, at c29e705

I drove the built page in Chromium, with real clicks and keys, and shifted its clock. I tried *Now* on cards that were counting down, held and put off, with reloads and Undo. I also tried double clicks, a held Enter, a refused untick, the room screen, sleeps, a clock set back, and a browser that was quit or killed. In the editor I tried odd text, a bad delay, a file cut short, and scripts of 60 and 300 injects. I saw no untrue inject on offer, and lost no move.

### Bugs, worst first

**1. After a browser crash, a long absence counts as drill time, though the page says that it paused the clock.**

- **Input.** Start the sample in a new browser profile, and let it run in real time. At 1:15, read "The pager goes off". At 1:24, kill the browser and its child processes with SIGKILL, to stand for a crash or a flat battery. Open the page again with the device's clock 20 minutes on. Tick "Declare an incident", and end the drill.
- **Right answer.** The clock is paused at about 1:24, and the response is under 10 seconds. README.md says "If the page is closed or asleep for over 15 minutes, it's paused where it was left." If the browser is quit properly instead, it's paused at 1:20, and the response is 0:05.
- **What it did.** It showed "You were away, so the clock is paused where you left it", but the clock was **running, at 21:31**. The rest of the drill had played out, with nine cards on offer. The debrief gave the pager a response of **20:16**, and had 10 clues never heard. After 15 hours away, the response was 900:16. The absence isn't a move, so there's nothing for Undo to take back.
- It happened in all four tries that had a move in the last seconds before the kill. In one try whose only move was at 0:00, the clock was paused, but at 0:55 and not 1:24, so that response was half a minute short.

**2. R records a card that nobody has heard, without asking, if she has just dropped another.**

- **Input.** On the sample, read the pager and hold the news. At 2:35, press *Now* on "The sale is coming", which becomes the top card, and start to read it aloud. Release the news, so that "First complaint" and "A confident guess" appear above it. Press *Drop* on the complaint, and then R, all within 15 seconds.
- **Right answer.** R records nothing, and asks for a second press. README.md says that it does so if another card lost the top place "in the last 15 seconds, and you hadn't dealt with it", and the sale did. Without the *Drop*, R does ask.
- **What it did.** The first press recorded "A confident guess" as read out at 2:37, with no warning, and the sale stayed unread. Undo takes that back, if she notices.

### For the owner to decide

- **A put-off card that's brought forward goes last.** Put off "First complaint" at 1:20, then press *Now* on the guess, and then on the complaint. The guess (Due 1:21) is above the complaint (Due 1:15). README.md says so, but the ticket has offers "in the order that they came due".
- **An untrue inject's *Now* is disabled.** After a restart brings a respite, "First complaint" can't be hurried. That follows the brief, though the ticket makes no exception.
- **The five limits in README.md still apply.** For example, a 10-minute sleep gave a response of 10:03 with no warning, and a median of 1:15 was all but a second skipped time. A card that's brought forward can also be withdrawn while she's reading it.
- **A huge drill is slow.** With 300 repeating injects, 900 moves and 295 cards held, a press of *Now* took 6 seconds. With 60 injects and 180 moves, it took 0.1.

### What's called proved

In a scratch copy I made four slips together, and all 179 claims were still proved: a note pauses the clock, a put-off card never returns, *Drop* throws away the other cards that are due, and *Hold the news* holds nothing. README.md now says that those parts are only tested.

## 2027-01-08, second review, at d83bc12

The code hasn't changed since the review above, so its bugs stand. I drove the built page in Chromium, and looked where that review didn't:

- **Keys and focus** after the links, dialogs and controls, and stray or double clicks.
- **Files and the editor:** 20 odd or damaged scripts, the time fields, the pickers and dragging. Each file was opened as written, or refused with a message.
- **The debrief:** sorting, the Markdown, and printing in dark mode.
- **Storage:** 200 past drills, a full store, a damaged drill, and a crash just after an edit, a note or the end of a drill. The edit and the ended drill both came back.
- **Two tabs:** 175 backward jumps of the clock and 15 sleeps with the room screen open, and 40 moves while it reloaded. No jump or sleep added time, and no move was lost.
- **The proved rules, in the built page:** 2,400 random presses on 30 random scripts, beside a second-by-second model that I wrote in Python. They agreed on every offer, fact and end of a skip, and on the times in 358 debrief rows.

### Bug

**1. After she opens the room screen, the shortcut keys do nothing, so a reading goes unrecorded.**

- **Input.** Start the sample, click *Room screen*, and go back to the first tab without clicking in the page. At 0:10, read the pager aloud and press R. At 0:39, tick "Declare an incident". Seeing that the pager is still on offer, press R again, and end the drill.
- **Right answer.** The pager is read out at 0:10, with a response of 0:29. README.md says "The R key records the top card as read", and the brief times a response from the reading.
- **What it did.** The first R recorded nothing, and gave no message. The debrief has the pager read out at **0:39**, as **"Already dealt with"**, with no response time. P and H did nothing either, and the keys stay dead until she clicks in the console. The same happens after a click on *Drill* while she's already on that screen.

### For the owner to decide

- **One stray click loses an action's time for good.** Read the pager at 0:06, tick "Declare an incident" at 0:21, and read "First complaint" at 1:21. At 2:00, click the ticked row. It's unticked with no question or message. *Undo* doesn't bring it back, and takes back the complaint's reading instead, for which there's no Redo. Ticking again gives a response of 1:56, where it was 0:15. That follows README.md, in which an untick isn't a move and a time can't be corrected. Space unticks the box that she last clicked, too.
- **A double click on an action's box counts as two clicks.** On an action that was taken once, it moves the taking to the present: a response of 0:15 became 6:36, with the box still ticked. On an empty box, it records nothing. A double click on *Undo* takes back two moves.
- **A click can record a card that nobody heard.** "First complaint" was withdrawn a quarter of a second before my click on its *I've read it out*. The next card had moved under the pointer, and was recorded. R asks again in that case, but the button doesn't.
- ***Comes back after* does nothing while *Times at most* is 1,** which is how a new inject starts. The list still says "Comes back after 0:10", with no warning.
- **A crash can lose the note that she's writing,** and put one that she has already added back in the field.
- **One damaged drill in storage hides every debrief.** The page says so, but can't get the others back. I had to damage it by hand.
- **Small things.** With the room screen open, one sleep in 15 paused the clock without the "You were away" message. The Markdown doesn't escape `~~` or `&lt;` in a note. On paper, the heading "Timeline" can be left on the page before its chart.
