# Outage Drill Facilitator

A page for the person who runs a pretend checkout outage around a table. It hands her *injects*, which are timed pieces of news, and releases, delays or withdraws them according to what the team decides. It comes with a drill of about a quarter of an hour. There's no server, and everything is saved in the browser.

It's written in Stet, whose pages are experimental. It has been tried only in Chromium.

    stet run --watch    # serves it at http://127.0.0.1:8080
    stet prove          # proves the rules
    stet test           # runs the tests, some of them in Chromium
    stet release        # writes the site to site/dist

A host has to serve index.html for /script, /debrief and /room too.

## Limits

Each of these can put a wrong figure in a debrief, and the owner has chosen to keep it.

1. **A card that's withdrawn while it's being read aloud can't be recorded.** It counts as never heard, and the team's answer isn't timed.
2. **A time can't be corrected.** A reading is dated by its press. If you tick the team's answer first, the clue is "Already dealt with" and has no response time.
3. **A gap of up to 15 minutes in the device's clock counts,** whether it slept or was set forward, since the page can't tell them apart. So an 11-second response can read 10:11.
4. **The median counts skipped time, and leaves out paused time.** Only a clue's own row says how much was skipped, and nothing says how much was paused.
5. **An untick isn't refused because a later skip relied on it.** The skip stays. News that the wrong tick had withdrawn then shows as due, but unread, all through the skip.

## Using it

- **Drill.** Read the briefing to the table and start the clock. Read each card aloud and press *I've read it out*. Tick off the team's actions, which change the facts, and press *Again* if they repeat one. *Skip ahead* passes a dull stretch, and *Skip lulls for me* does so by itself. *Now* hurries a card.
- **Debrief.** Ending a drill gives a chart, each clue's response time and the whole story with your notes, to print or to take away as Markdown.
- **Script.** Write your own facts, actions, injects and *consequences*, which are what the pretend system does by itself. A script can be downloaded, and opened in another browser. A browser keeps one script, and asks before it replaces yours.
- **Room screen.** This is a second tab of the same browser, for a projector. It shows the clock and only the news that has been read out.

## Things that happen more than once

Every action, inject and consequence has *Times at most*, from 1 to 9, which starts at 1. An inject may also have *Comes back after*, a delay of at least 0:01.

- **Actions.** A taken action with times left offers *Again*. Each taking sets its facts, gives its cue and answers every unanswered clue that names it, and can be unticked by itself. If that takes away an earlier card that was never read, the later ones are renumbered.
- **Consequences.** Only happening uses a time. One with times left can be cued again, except during its countdown.
- **Injects.** Coming due uses a time, whatever then becomes of the card, and returning from *In a minute* uses none. A cue is ignored while the inject is counting down, on offer, held back, waiting or put off. That includes a cue from the very move or consequence that makes its card untrue, since withdrawing comes last. Reading it starts *Comes back after*, and dropping or withdrawing it doesn't. From its second time, its title is numbered, as in "Green again (2)".
- **Clues.** Each reading is a clue of its own. It's "Already dealt with" just if, when it's read, one of its answers is used up, or was taken after that card was cued without answering an earlier reading of the same inject. Within a second, that goes by the order of events, so the taking that cues a card doesn't count as after it.
- **What was saved before there were repeats** opens with every limit at 1, and plays and debriefs as it did. A debrief is replayed from its moves, and **no new version may change one.** A browser in which the script was never changed has none saved, and gets the new sample.

## Bringing a card forward

The injects under *Counting down*, and the cards that are held for a swamped team, have a *Now* button. Consequences have none. The list's "and 5 more" opens the rest.

- **Untrue news can't be brought forward.** The ticket gives every inject a *Now*, but the brief says that no inject is offered that contradicts the facts, and that comes first. So the button is disabled while its row says "only if…", and the countdown goes on. A card that was brought forward is still withdrawn if it turns untrue. If it's set to wait, it waits, and is offered once it's true again, however busy the team is.
- ***Now* offers the card at once,** even if the team is swamped or you're holding the news, and it stays until you read, drop or put it off. Other held cards stay held. It's for that once: after *In a minute* the card is held like any other, and so are the inject's later cards.
- **An inject that was counting down** comes due at the press, uses a time, and doesn't come again at its old time. The press isn't a cue, so "Already dealt with" still goes by the cue that started the countdown.
- **A card that was held or put off** is the same card, uses no time and keeps its "Due". A held card keeps its place among the offers. One that was put off goes below them, as it does when its minute is up.
- **The press is a move.** It lasts through a reload, Undo takes it back, and the story has a Backstage line for it. It changes no fact and no other countdown, and neither moves the clock nor restarts a paused one. The card is timed from its reading. A taking that the press depended on can't be unticked until the press is undone.

## The rules, and what's proved

**No inject is offered that contradicts the current facts.** It's proved that an offered inject is one of the script's own, that every fact which it depends on holds, and that no two offers disagree about a fact. Whatever a run has on record as read out was true at that second, even after undoing or unticking. A swamped team is offered only urgent news and the cards that you've brought forward, and nothing else keeps back a true inject that's due. News is logged as withdrawn only if it's untrue once that second's consequences have had their turns. The page goes by the facts that the author listed, and can't judge an inject's words.

**Skipping ahead processes consequences in the same order as waiting would.** It's proved, for any script and from any point, that *Skip ahead* leaves exactly the drill that logging the skip and then visiting every second would, down to the order and times in its log. It stops at the first second in which a consequence happens or there's true news, and does nothing while a card is on offer.

Skipping and waiting share the code that runs a single second, so those proofs can't see a mistake there. These parts of it are proved by themselves: the facts start as the script says, a cue starts just its own countdowns, restarts none and passes over what's used up or still waiting to be read, a consequence changes the facts that it lists just if its conditions hold, one that's averted uses no time, and, apart from *Now*, an inject comes due just when its countdown has run out. No second or move leaves a consequence overdue, and holding the news changes no fact. How they're put together is only tested: the order of consequences within a second, and which facts and cues follow from each move.

**Nothing happens more often than its limit.** It's proved that a drill's log never has an action taken, a consequence happening or an inject coming due more often than that, and that an action with times left can be taken. Coming due uses one time, returning from *In a minute* uses none, and dropping a card starts no countdown. However consequences cue each other, their second comes to an end. That each card is read at most once, *Comes back after*, and the numbers in titles are only tested.

***Now* hurries one card, for that once.** It's proved that any true inject that's counting down or held can be brought forward, that it's then on offer, and that an untrue one can't be. The press changes no fact, clue or other countdown, offers no other card, and neither moves the clock nor restarts it. A new card uses one time and loses its countdown, and one that was held or put off uses none. Nothing but *Now* brings a card forward. Reading, dropping or putting it off ends that, and no other move or second does while the card is true. Which rows have the button, the order of the offers, the debrief's "Due", the story's line, and that a drill with no *Now* is as it was, are only tested.

**Response time is counted from when a clue was actually read out.** It's proved that a move is saved under the second that the clock shows, and that every response time runs from a saved reading to a saved action, or to a press of *Answered*. It's never negative. Until the drill ends, a card on offer can be recorded as read. An action answers just the unanswered clues that name it, and *Answered* or *Set aside* changes just its own reading. No later move, and so no repeat, changes a reading's time, or a response time once it's taken, short of undoing or unticking. A reading starts the clock, which then keeps pace with the device's. Which clues are "Already dealt with", and the debrief's sums, are only tested.

**Undoing, unticking, pausing and the device's clock can't break those rules.** A run is saved as its moves. It's proved that, whatever is done to it and whatever the device's clock says, each of them can be made again at its own second, and the drill's clock is behind none. Undo takes back just the latest move and any time that it skipped. A run that has stopped never changes, and until then an untick removes just its own taking, and is refused just if the other moves couldn't be made without that. It's also proved, by Stet's experimental model of a page, that no control passes the run a skip of its own making, and that the page ends or deletes a drill only after a yes. That it's the drill which was asked about is only tested.

**Where the proofs stop.** They cover a run that the page made. In one that was edited in storage, or saved by a version with other rules, a move that no longer applies is ignored, and the drill, its debrief and the Markdown carry a warning. Which card the R key records, noticing an absence or a clock that was set back, automatic skipping, saving, sharing between tabs, the editor and all that's drawn are only tested. That a script has no repeated or missing id is checked on every change to it, and isn't proved.

The claims are in site/src/rules, beside the code that they're about, and run_rules.stet has the three rules for a whole run. Page tests read the figures back. In sittings.tests, random scripts are played with pauses, undoing, unticking, reloads and a clock that jumps back, and compared after every step with plain_drill.tests, a slow drill that shares only types with the real one. That old debriefs stay the same is only tested: rules/past_drills has drills that were saved before there were repeats, with repeats and with *Now*, each with the Markdown that it gave. A page test can't move the page's clock, so those of a sleep or a jump move the saved times instead.

## What the brief left open

- A team is swamped when three clues await an answer, or as many as the script's Setup says, or while you hold the news. Urgent news still gets through, and so does a card that you bring forward. *Answered* or *Set aside* takes a clue off the count.
- A fact has two states. An inject that's due but untrue is withdrawn, unless it's set to wait. That can happen while you're reading it, and it then counts as never heard.
- A consequence whose conditions fail doesn't happen, unless it's cued again. Of the consequences that are due, the earliest in the script goes next, even if it has only just been cued. Injects come last in a second.
- Response times are on the drill's clock. Skipped time counts, and the debrief says how much there was. Paused time doesn't, so reading a clue restarts a paused clock. A clue that the team had already dealt with has no response time.
- The R key records the top card as read. If another card, even of the same inject, lost that place in the last 15 seconds, and you hadn't dealt with it, R asks for a second press.
- You can't skip while a card is on offer. A skip stops at true news even if that's held back. The page skips by itself only if you ask it to, once no clue is open and 20 seconds have passed with no move, undo, untick or pause, and not while the clock is paused or the news is held.
- A taking can be unticked unless a later move depends on it. A drill that has ended can't be resumed.
- A note that you're still writing is kept through a reload, and is added when the drill ends. Undoing a note puts it back in the field.
- The clock runs on through a reload. If the page is closed or asleep for over 15 minutes, it's paused where it was left. If the device's clock is set back, the drill's carries on, and loses at most the few seconds since the page last noted the time. It stops at 24 hours.
- An item of the script can't be deleted while another refers to it. If another tab changes or deletes an item while you're editing it, yours is added as a new one. If two tabs change the same field of Setup, the later save wins.

## The code

In site/src, rules/ has the types and plain functions, state/ has what's saved, views/ and editor/ draw the screens, and sample/ is the drill that comes with the page. A run is saved as its moves, and the drill is replayed from them.

The page uses Stet's look, icons, dialog, toasts, tabs, menus, tooltips, shortcuts, MultiSelect, uploads, data_table, sortable and undo. It leaves out panes, since the console's columns reflow to fit a phone, and zoomable, since the chart is text that fits the window. Stet has no part for charts, so that one is drawn by hand.
