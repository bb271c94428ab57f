# Outage Drill Facilitator

This is a page for the person who runs a pretend checkout outage around a table. It hands you news to read out, and releases, delays or withdraws that news according to what the team decides. Afterward it shows how long the team took to respond. It comes with a sample drill of about a quarter of an hour. There's no server, and everything is saved in the browser.

## The words

- A **script** is what you prepare, and a **drill** is one playing of it.
- A **fact** is something about the pretend system that has two states, such as card payments going through or failing.
- An **inject** is a piece of news in the script. It's **true** while all the facts that it depends on hold.
- An **action** is something that the team may decide to do. A **taking** is one time that they do it.
- A **consequence** is something that the pretend system does by itself. Actions and consequences change the facts.
- A **cue** starts the countdown to an inject or a consequence. It can be the start of the drill, a taking, a reading or a change in a fact.
- A **card** is one time that an inject comes due. It's **on offer** while the page asks you to read it out, and you **put it away** by reading it, dropping it or putting it off.
- A **clue** is a card that you've read out. If its inject lists actions as **answers**, the clue is **open** until it's answered or set aside.
- A **move** is a press that goes on the drill's record, such as a reading, a tick, a skip or a note. Pausing and unticking aren't moves.

## Running a drill

Run `stet run --watch`, and open http://127.0.0.1:8080. Then try the sample:

1. Press *Start the drill*. The card "The pager goes off" is on offer.
2. Read it aloud. When the clock shows 0:10, press *I've read it out*.
3. At 0:30, tick "Declare an incident", as if the team had decided to.
4. Press *Skip ahead*. The clock jumps to 1:15, and "First complaint" is on offer.
5. Press *End drill*, and then *End and debrief*. The first row under "Clue by clue" is:

| Clue | Due | Read out | Response time | Outcome |
|-|-|-|-|-|
| The pager goes off | 0:00 | 0:10 | 0:20 | Declare an incident |

The page has four screens.

- **Drill** has a briefing to read to the table first, and then the clock, the cards and the actions.
- **Debrief** has a chart, a row for each card and the whole story with your notes, to print or to take away as Markdown.
- **Script** is where you write your own facts, actions, injects and consequences.
- **Room screen** is a second tab of the same browser, for a projector. It shows the clock and only the news that has been read out.

## The rules

### Cards

- Only true news is offered. A card that's untrue is withdrawn, unless its inject is set to wait until it's true.
- *In a minute* puts a card off, and it then returns below the other offers. *Drop* throws it away.
- The team is **swamped** while three clues are open, or as many as the script's Setup says, or while *Hold the news* is on. Cards are then held, unless they're urgent or you bring them forward.

### Cues, consequences and repeats

- Every action, inject and consequence has a *Times at most*, from 1 to 9, which starts at 1.
- A taken action with times left offers *Again*. Each taking sets its facts and gives its cue.
- A consequence counts toward its limit only when it happens. If its conditions fail, it doesn't happen unless it's cued again. A cue is ignored during its countdown.
- Of the consequences that are due, the earliest in the script goes next, even if it has only just been cued. Injects come last in a second.
- An inject counts toward its limit when it comes due, whatever becomes of the card, and not when it returns from *In a minute*. From its second card, its title is numbered, as in "Green again (2)".
- An inject ignores a cue while it's counting down, on offer, held, waiting or put off. That includes a cue from the very move or consequence that makes its card untrue, since withdrawing comes last.
- An inject may have a *Comes back after*, of at least 0:01. Reading a card starts that delay, and dropping or withdrawing it doesn't. It does nothing while *Times at most* is 1, so the inject's form and row then warn of it, though it can still be saved.

### Bringing a card forward

- The injects under *Counting down* have a *Now* button, and so do held cards. Consequences have none. The list shows six rows, and a button such as "and 5 more" opens the rest.
- *Now* is disabled while its inject is untrue and its row says "only if…". The countdown goes on.
- *Now* offers that one card at once, even to a swamped team, until you put it away. If it turns untrue, it's withdrawn or waits like any other, and one that waits is offered again however busy the team is.
- The press is for that once. After *In a minute* the card can be held again, and so can the inject's later cards.
- An inject that was counting down comes due at the press, and doesn't come again at its old time.
- A card that was held or put off is the same card, doesn't count again and keeps its "Due". A held card keeps its place among the offers, and one that was put off goes below them.
- The press is a move, with a Backstage line in the story, but it isn't a cue. It changes no fact and no other countdown, and neither moves the clock nor restarts a paused one.

### Response times

- A response is timed on the drill's clock, from the reading to the answer. Skipped time counts, and the debrief says how much there was. Paused time doesn't, so a reading restarts a paused clock.
- Each reading is a clue of its own, and a taking answers every unanswered clue that names it.
- *Answered* closes a clue that the team answered in some other way. *Set aside* closes one without an answer, though a taking can still answer it.
- A clue is "Already dealt with", and has no response time, in just two cases. When it's read, one of its answers is used up, or else one has been taken since that card's cue without answering an earlier reading of the same inject. Within a second this goes by the order of events, so the taking that cues a card doesn't count.

### Skipping

- *Skip ahead* goes to the next second in which a consequence happens or there's true news, even if that news is held. You can't skip while a card is on offer.
- With *Skip lulls for me* on, the page skips by itself once no clue is open and 20 seconds have passed with no move, undo, untick or pause. It doesn't while the clock is paused or the news is held.

### Undoing, notes and ending

- *Undo* takes back the latest move, and any time that it skipped.
- Any taking can be unticked by itself. The page asks first, naming the taking and its time, while the clock runs on. After a yes, it refuses if a later move, such as a reading or a *Now*, depends on that taking. Undo that move first.
- If an untick takes away a card that was never read, the inject's later cards are renumbered.
- A note that you're still writing is kept through a reload, and is added when the drill ends. Undoing a note puts it back in the field.
- A drill that has ended can't be resumed.

### The keys

- R records the top card as read, S skips, P pauses or resumes, H holds or releases the news, N goes to the note's field and Ctrl+Z undoes.
- They work whenever a running or paused drill's screen is showing, whatever was last clicked, unless the cursor is in the note's field or a dialog is open. On other screens they do nothing to the drill.
- R asks for a second press if any other card, even of the same inject, lost the top place in the last 15 seconds before you had put it away, whatever you've done since. That press covers just the card on top, so R may ask again for the next. A reload forgets which cards lost the place.

### The clock, absences and crashes

- The clock runs on through a reload, and through a gap of up to 15 minutes. It stops at 24 hours.
- After a longer gap, however the page was closed, the drill comes back paused where it was left. The page says "You were away" until you press OK or the clock runs again.
- The page notes the time every 5 seconds, so a crash or a closed page can lose about that much since the last move. It can be a minute if the browser had slowed the tab down in the background. Those seconds count as part of the gap. The clock never comes back earlier than the last move, or later than the crash.
- After a crash, the page allows 2 seconds for the browser to hand back its newest saves. If they take longer, a long absence still doesn't count, but all the time since the last move may be lost.
- If the device's clock is set back, the drill's carries on, and loses at most the seconds since the page last noted the time.

### Scripts and what's saved

- A browser keeps one script, and asks before it replaces yours. Until you change it, none is saved and you get the latest sample. A script can be downloaded, and opened in another browser.
- An item of the script can't be deleted while another refers to it. If another tab changes or deletes an item while you're editing it, yours is added as a new one. If two tabs change the same field of Setup, the later save wins.
- A drill is saved as its moves, and is replayed from them. **No new version may change a saved drill's debrief.** An item that was saved without a *Times at most* opens with 1.
- If a drill was edited in storage, or saved by a version with other rules, a move that no longer applies is ignored. The drill, its debrief and the Markdown then carry a warning.

## Limits

These can spoil a debrief:

- **A card that's withdrawn while you're reading it aloud can't be recorded,** even if you brought it forward. It counts as never heard, and the team's answer isn't timed.
- **A time can't be corrected.** A reading is dated by its press. If you tick the team's answer first, the clue is "Already dealt with".
- **A gap of up to 15 minutes in the device's clock counts,** whether it slept or was set forward, since the page can't tell them apart. So an 11-second response can read 10:11.
- **The median counts skipped time, and leaves out paused time.** Only a clue's own row says how much was skipped, and nothing says how much was paused.
- **An untick isn't refused because a later skip relied on it.** The skip stays. News that the wrong tick had withdrawn then shows as due, but unread, all through the skip.
- **A click can land on a card that has just moved under the pointer,** as when the one above is withdrawn, and records that card as read. R asks first, but the button doesn't. *Undo* takes it back.
- **A double click on *Undo* takes back two moves.**
- **A drill has no Redo, and *Undo* can't reverse an untick.** Ticking the action again gives it a new time.
- **A crash can lose the note being written,** or put one that you've already added back in the field.
- **One damaged drill in storage hides all the debriefs.** The page says so, but can't get the others back.

These matter less:

- The page goes by the facts that the author listed, and can't judge an inject's words.
- "You were away" can fail to show. If another tab, such as the room screen, pauses the clock first, yours may just say "Paused".
- A double click on an action's empty box ticks it, and then asks whether to untick it.
- The Markdown doesn't escape `~~` or `&lt;`, so a note that has them may look different once it's pasted.
- On paper, the heading "Timeline" can be left on the page before its chart.
- A huge drill is slow. With 300 repeating injects and 900 moves, a press can take a second or more. With 60 injects and 180 moves, it takes a tenth of a second or less.
- The page is written in Stet, whose pages are experimental, and has been tried only in Chromium.

## What's proved

The proofs cover drills that the page saved. Most say nothing of code that panics or hangs.

- **No offer contradicts the facts.** An offer is one of the script's own injects, and is true, so no two disagree. Whatever is on record as read out was true at that second, even after undoing or unticking. A true card that's due is on offer, unless swamping holds it. News is withdrawn only if it's untrue after that second's consequences.
- **Skipping leaves the same drill as waiting,** for any script and from any point, apart from a line saying that you skipped. A skip stops where the rule says, and passes no card on offer. No consequence is left overdue, and holding the news changes no fact.
- **These pieces of a second are right, each by itself.** Skipping and waiting share them. The facts start as the script says. A cue starts just its own countdowns, restarts none, and passes over what's used up or still to be read. A consequence changes the facts that it lists, and counts toward its limit, just if its conditions hold. Apart from *Now*, an inject comes due exactly when its countdown runs out.
- **Nothing happens more often than its limit,** and an action that's under its limit can be taken. Each card counts once, and dropping one starts no countdown. Consequences that cue each other can't loop forever.
- ***Now* hurries one card, for that once.** It works on just the true injects that are counting down or held, and nothing else brings a card forward. The card loses its countdown, and stays on offer while it's true, until you put it away. The press offers no other card, and leaves the facts, clues, other countdowns and clock alone.
- **A response is timed from the reading.** Each move is saved under the second that the clock shows, and until the drill ends, a card on offer can be recorded. A response runs from a saved reading to a saved taking or *Answered*, and is never negative. A taking answers just the unanswered clues that name it, and *Answered* or *Set aside* changes just its own. Only undoing or unticking can change a time once it's recorded.
- **The clock keeps time.** A reading starts it, and between presses a running clock keeps pace with the device's. Given the time when the page was last seen, the pause for a long absence leaves out all of it, and a short one changes nothing. Opening the page after a long one doesn't move that time on.
- **Undoing, unticking and pausing can't break those rules.** Whatever you do, and whatever the device's clock says, every saved move can be replayed at its own second, and the drill's clock is behind none. *Undo* removes just the latest move and its skipped time. An untick removes just its own taking, and until the drill ends, it's refused only if the other moves need that. A drill that has ended never changes.
- **The page asks first.** It unticks a taking, or ends or deletes a drill, only after a yes, and no control skips to a time of its own choosing. These two rest on Stet's experimental model of a page.

## What's only tested

- Tests alone show how the pieces of a second fit together, including the order of consequences, and which facts and cues follow from each move. A mistake there would be in both skipping and waiting.
- They show that *Hold the news* holds it, that a card returns from *In a minute*, that putting one card away loses no other and that each is read at most once. They also cover *Comes back after*, the numbers in titles, the order of the offers, which rows have *Now* and which clues are "Already dealt with".
- They show that the page notes the time, gets it back after a crash, pauses for a long absence before any press and notices a clock that was set back, and that presses neither stop the clock by accident nor lose it time. A mistake there would spoil the response times.
- They show that a yes applies to the taking or drill that you were asked about, and that a double click is no yes.
- They cover the debrief and the Markdown, old debriefs, the keys, which card a button or R acts on, automatic skipping, saving, sharing between tabs, the editor and all that's drawn.

That a script has no repeated or missing id is checked on every change to it, and isn't proved.

## For programmers

    stet prove          # proves the rules
    stet test           # runs the tests, some of them in Chromium
    slow/crash.mjs      # after `stet build`, kills Chromium in the middle of a drill
    stet release        # writes the site to site/dist

A host has to serve index.html for /script, /debrief and /room too.

In site/src, rules/ has the types and plain functions, state/ has what the page saves and remembers, views/ and editor/ draw the screens, and sample/ is the sample drill. The claims are beside the code that they're about, and rules/run_rules.stet has SPEC.md's three rules for a whole drill.

The tests of the rules share rules/by_hand.tests, and the page tests share facilitator.tests. rules/sittings.tests plays random scripts with pauses, undoing, unticking, reloads and a clock that jumps back. It compares every step with plain_drill.tests, a slow drill that shares only types with the real one, and has to stay so. rules/past_drills has drills that earlier versions saved, each with the Markdown that it gave.

A page test can't move the page's clock, so those of a sleep or a jump move the saved times instead. state/crashes.tests stands in for a crash by taking saves back to an earlier point. Only slow/crash.mjs kills a real browser, and `stet test` doesn't run it.

The page uses Stet's look, icons, dialog, toasts, tabs, menus, tooltips, shortcuts, MultiSelect, uploads, data_table, sortable and undo. It leaves out panes, since the console's columns reflow to fit a phone, and zoomable, since the chart is text that fits the window. Stet has no part for charts, so that one is drawn by hand.
