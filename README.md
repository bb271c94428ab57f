# Outage Drill Facilitator

A page for the person who runs a pretend checkout outage around a table. It hands her *injects*, which are timed pieces of news, and releases, delays or withdraws them according to what the team decides. It comes with a drill of about a quarter of an hour. There's no server, and everything is saved in the browser.

It's written in Stet, whose pages are experimental. It has been tried only in Chromium.

    stet run --watch    # serves it at http://127.0.0.1:8080
    stet prove          # proves the rules
    stet test           # runs the tests, some of them in Chromium
    slow/crash.mjs      # after `stet build`, kills Chromium in the middle of a drill
    stet release        # writes the site to site/dist

A host has to serve index.html for /script, /debrief and /room too.

## Limits

The first ten can spoil a debrief.

1. **A card that's withdrawn while it's being read aloud can't be recorded.** It counts as never heard, and the team's answer isn't timed.
2. **A time can't be corrected.** A reading is dated by its press. If you tick the team's answer first, the clue is "Already dealt with" and has no response time.
3. **A gap of up to 15 minutes in the device's clock counts,** whether it slept or was set forward, since the page can't tell them apart. So an 11-second response can read 10:11.
4. **The median counts skipped time, and leaves out paused time.** Only a clue's own row says how much was skipped, and nothing says how much was paused.
5. **An untick isn't refused because a later skip relied on it.** The skip stays. News that the wrong tick had withdrawn then shows as due, but unread, all through the skip.
6. **A click can land on a card that has just moved under the pointer,** as when the one above is withdrawn, and records that card as read. R asks first, but the button doesn't. Undo takes it back.
7. **A crash can lose the note being written,** or put one that you've already added back in the field.
8. **One damaged drill in storage hides all the debriefs.** The page says so, but can't get the others back.
9. **A double click on *Undo* takes back two moves.** A double click on an empty box ticks it, and then asks whether to untick it.
10. **A drill has no Redo, and *Undo* can't reverse an untick.** Ticking the action again gives it a new time.
11. **"You were away" can fail to show.** If another tab, such as the room screen, pauses the clock first, yours may just say "Paused".
12. **The Markdown doesn't escape `~~` or `&lt;`,** so a note that has them may look different once it's pasted.
13. **On paper, the heading "Timeline" can be left on the page before its chart.**
14. **A huge drill is slow.** With 300 repeating injects and 900 moves, a press can take a second or more. With 60 injects and 180 moves, it takes a tenth of that or less.

## Using it

- **Drill.** Read the briefing to the table and start the clock. Read each card aloud and press *I've read it out*. Tick off the team's actions, which change the facts, and press *Again* if they repeat one. *Skip ahead* passes a dull stretch, and *Skip lulls for me* does so by itself. *Now* hurries a card.
- **Debrief.** Ending a drill gives a chart, each clue's response time and the whole story with your notes, to print or to take away as Markdown.
- **Script.** Write your own facts, actions, injects and *consequences*, which are what the pretend system does by itself. A script can be downloaded, and opened in another browser. A browser keeps one script, and asks before it replaces yours.
- **Room screen.** This is a second tab of the same browser, for a projector. It shows the clock and only the news that has been read out.

## Things that happen more than once

Every action, inject and consequence has *Times at most*, from 1 to 9, which starts at 1. An inject may also have *Comes back after*, a delay of at least 0:01. That does nothing while *Times at most* is 1, so the inject's form and row then warn of it, though it can still be saved.

- **Actions.** A taken action with times left offers *Again*. Each taking sets its facts, gives its cue and answers every unanswered clue that names it, and can be unticked by itself. If that takes away an earlier card that was never read, the later ones are renumbered.
- **Consequences.** Only happening uses a time. One with times left can be cued again, except during its countdown.
- **Injects.** Coming due uses a time, whatever then becomes of the card, and returning from *In a minute* uses none. A cue is ignored while the inject is counting down, on offer, held back, waiting or put off. That includes a cue from the very move or consequence that makes its card untrue, since withdrawing comes last. Reading it starts *Comes back after*, and dropping or withdrawing it doesn't. From its second time, its title is numbered, as in "Green again (2)".
- **Clues.** Each reading is a clue of its own. It's "Already dealt with" just if, when it's read, one of its answers is used up, or was taken after that card was cued without answering an earlier reading of the same inject. Within a second, that goes by the order of events, so the taking that cues a card doesn't count as after it.
- **What was saved before there were repeats** opens with every limit at 1, and plays and debriefs as it did. A debrief is replayed from its moves, and **no new version may change one.** A browser in which the script was never changed has none saved, and gets the new sample.

## Bringing a card forward

The injects under *Counting down*, and the cards that are held for a swamped team, have a *Now* button. Consequences have none. The list's "and 5 more" opens the rest.

- **Untrue news can't be brought forward.** The ticket gives every inject a *Now*, but the brief says that no inject is offered that contradicts the facts, and that comes first. So the button is disabled while its row says "only if…", and the countdown goes on. A card that was brought forward is still withdrawn if it turns untrue. If it's set to wait, it waits, and is offered once it's true again, however busy the team is.
- ***Now* offers the card at once,** even if the team is swamped or you're holding the news, and it stays until you read, drop or put it off. Other held cards stay held. It's for that once: after *In a minute* the card is held like any other, and so are the inject's later cards.
- **An inject that was counting down** comes due at the press, uses a time, and doesn't come again at its old time. The press isn't a cue, so "Already dealt with" still goes by the cue that started the countdown.
- **A card that was held or put off** is the same card, uses no time and keeps its "Due". A held card keeps its place among the offers. One that was put off goes below them, as it does when its minute is up.
- **The press is a move.** It lasts through a reload, Undo takes it back, and the story has a Backstage line for it. It changes no fact and no other countdown, and neither moves the clock nor restarts a paused one. The card is timed from its reading. A taking that the press depended on can't be unticked until the press is undone.

## Being away, and crashes

The clock runs on through a reload, and through a gap of up to 15 minutes. After a longer one, however the page was closed, the drill comes back paused where it was left, and the page says so until you dismiss that or the clock runs again.

**A crash can lose about 5 seconds since the last move,** as closing the page can, since that's how often the page notes the time. It can be a minute if the browser had slowed the tab down in the background. Those seconds count as part of the gap. The clock never comes back earlier than the last move, or later than the crash.

The browser hands back its newest saves a moment after the page opens, and the page allows 2 seconds for that. If they take longer, a long absence still doesn't count, but all the time since the last move may be lost.

## The rules, and what's proved

### No inject is offered that contradicts the current facts

Proved:
- An inject on offer is one of the script's own, and every fact that it depends on holds. No two offers disagree about a fact.
- Whatever is on record as read out was true at that second, even after undoing or unticking.
- A true card that's due is on offer, unless the team is swamped. Then just the urgent cards and those that you've brought forward are.
- News is withdrawn only if it's untrue after that second's consequences.

Only tested: that *Hold the news* holds it, that a card returns from *In a minute*, and that reading, dropping or putting off one card loses no other.

The page goes by the facts that the author listed, and can't judge an inject's words.

### Skipping ahead processes consequences in the same order as waiting would

Proved:
- For any script and from any point, *Skip ahead* leaves the same drill as waiting would, with the same events at the same times. All that it adds is a line saying that you skipped.
- It stops at the first second in which a consequence happens or there's true news, and does nothing while a card is on offer.
- No consequence is left overdue, and holding the news changes no fact.

Skipping and waiting share the code that runs one second, so a mistake there would be in both. These pieces of it are proved, each by itself:
- The facts start as the script says.
- A cue starts just its own countdowns, and restarts none. It passes over what's used up or still waiting to be read.
- A consequence changes the facts that it lists if its conditions hold. Otherwise it changes none, and doesn't count toward its limit.
- Apart from *Now*, an inject comes due exactly when its countdown runs out.

Only tested: how those pieces fit together. That includes the order of consequences within a second, and which facts and cues follow from each move.

### Nothing happens more often than its limit

Proved:
- No action is taken, consequence happens or inject comes due more often than its *Times at most*. An action that's under its limit can be taken.
- Coming due counts once toward the limit, and returning from *In a minute* doesn't count. Dropping a card starts no countdown.
- Consequences that cue each other can't loop forever.

Only tested: that each card is read at most once, *Comes back after*, and the numbers in titles.

### *Now* hurries one card, for that once

Proved:
- Any true inject that's counting down or held can be brought forward, and is then on offer. An untrue one can't be.
- The press changes no fact, clue or other countdown, and offers no other card. It doesn't move the clock, or restart a paused one.
- A new card loses its countdown, and counts once toward its limit. A card that was held or put off doesn't count again.
- Nothing but *Now* brings a card forward. While the card is true, it stays on offer until you read, drop or put it off. After that, the press has no more effect on what's held.

Only tested: which rows have the button, the order of the offers, and that a drill with no *Now* plays as it did before.

### Response time is counted from when a clue was actually read out

Proved:
- Each move is saved under the second that the drill's clock shows. Until the drill ends, a card on offer can be recorded as read.
- A response time runs from a saved reading to a saved action, or to a press of *Answered*. It's never negative.
- An action answers just the unanswered clues that name it. *Answered* or *Set aside* changes just its own clue.
- Once a reading or a response has its time, only undoing or unticking can change it.
- A reading starts the clock. Between presses, a running clock keeps pace with the device's.
- Given the time when the page was last seen, the pause for an absence of over 15 minutes leaves out all of it, and a shorter one changes nothing. Opening the page after so long doesn't move that time on.

Only tested: that other presses leave the clock running and lose it no time, and which clues are "Already dealt with".

### Undoing, unticking and pausing can't break those rules

A drill is saved as its moves, and is replayed from them.

Proved:
- Whatever you do, and whatever the device's clock says, every saved move can be replayed at its own second. The drill's clock is never earlier than a move.
- Undo takes back just the latest move, and any time that it skipped.
- An untick removes just its own taking. Until the drill ends, it's refused only if the other moves couldn't be made without that taking.
- A drill that has ended never changes.
- No control skips to a time of its own choosing, and the page unticks a taking, or ends or deletes a drill, only after a yes. These rest on Stet's experimental model of a page.

Only tested: that the taking or drill which goes is the one that you were asked about, and that a double click is no yes.

### Where the proofs stop

These are only tested too:
- **The clock after a gap.** The page has to note the time, get it back after a crash, pause for a long absence before any press, and notice a device's clock that was set back. If it gets that wrong, the drill's clock is wrong, and so are the response times.
- **The debrief and the Markdown,** with their rows, "Due", sums and story, and that old debriefs stay the same.
- **The rest of the page:** where the keys work, which card a button or the R key acts on and when R asks, automatic skipping, saving, sharing between tabs, the editor and all that's drawn.

That a script has no repeated or missing id is checked on every change to it, and isn't proved. Most of the proofs say nothing of code that panics or hangs.

The proofs cover drills that the page saved. If one was edited in storage, or saved by a version with other rules, a move that no longer applies is ignored. The drill, its debrief and the Markdown then carry a warning.

### Where the claims and tests are

The claims are in site/src/rules, beside the code that they're about, and run_rules.stet has the brief's three rules for a whole drill. Page tests read the figures back.

In sittings.tests, random scripts are played with pauses, undoing, unticking, reloads and a clock that jumps back. After every step they're compared with plain_drill.tests, a slow drill that shares only types with the real one. rules/past_drills has drills that were saved before there were repeats, with repeats and with *Now*, each with the Markdown that it gave.

A page test can't move the page's clock, so those of a sleep or a jump move the saved times instead. state/crashes.tests stands in for a crash by taking random drills' saves back to an earlier point. Only slow/crash.mjs kills a real browser, and `stet test` doesn't run it.

## What the brief left open

- A team is swamped when three clues await an answer, or as many as the script's Setup says, or while you hold the news. Urgent news still gets through, and so does a card that you bring forward. *Answered* or *Set aside* takes a clue off the count.
- A fact has two states. An inject that's due but untrue is withdrawn, unless it's set to wait. That can happen while you're reading it, and it then counts as never heard.
- A consequence whose conditions fail doesn't happen, unless it's cued again. Of the consequences that are due, the earliest in the script goes next, even if it has only just been cued. Injects come last in a second.
- Response times are on the drill's clock. Skipped time counts, and the debrief says how much there was. Paused time doesn't, so reading a clue restarts a paused clock. A clue that the team had already dealt with has no response time.
- The keys work whenever a running or paused drill's screen is showing, whatever was last clicked, unless the cursor is in the note's field or a dialog is open. On other screens they do nothing to the drill.
- The R key records the top card as read. If any other card, even of the same inject, lost that place in the last 15 seconds before you had dealt with it, R asks for a second press, whatever you've done since. That press covers just the card that's on top, so R may ask again for the next. A reload forgets which cards lost the place.
- You can't skip while a card is on offer. A skip stops at true news even if that's held back. The page skips by itself only if you ask it to, once no clue is open and 20 seconds have passed with no move, undo, untick or pause, and not while the clock is paused or the news is held.
- An untick asks first, naming the taking and its time, while the clock runs on. After a yes, it's refused if a later move depends on that taking. A drill that has ended can't be resumed.
- A note that you're still writing is kept through a reload, and is added when the drill ends. Undoing a note puts it back in the field.
- If the device's clock is set back, the drill's carries on, and loses at most the few seconds since the page last noted the time. It stops at 24 hours.
- An item of the script can't be deleted while another refers to it. If another tab changes or deletes an item while you're editing it, yours is added as a new one. If two tabs change the same field of Setup, the later save wins.

## The code

In site/src, rules/ has the types and plain functions, state/ has what's saved, views/ and editor/ draw the screens, and sample/ is the drill that comes with the page. A run is saved as its moves, and the drill is replayed from them.

The page uses Stet's look, icons, dialog, toasts, tabs, menus, tooltips, shortcuts, MultiSelect, uploads, data_table, sortable and undo. It leaves out panes, since the console's columns reflow to fit a phone, and zoomable, since the chart is text that fits the window. Stet has no part for charts, so that one is drawn by hand.
