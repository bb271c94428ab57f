# Outage Drill Facilitator

A page for the person who runs a pretend checkout outage around a table. It hands her *injects*, which are timed pieces of news, and releases, delays or withdraws them according to what the team decides. It comes with a drill of about a quarter of an hour. There's no server, and everything is saved in the browser.

It's written in Stet, whose pages are experimental. It has been tried only in Chromium.

    stet run --watch    # serves it at http://127.0.0.1:8080
    stet prove          # proves the rules
    stet test           # runs the tests, some of them in Chromium
    stet release        # writes the site to site/dist

A host has to serve index.html for /script, /debrief and /room too.

## Using it

- **Drill.** Read the briefing to the table and start the clock. Read each card aloud and press *I've read it out*. Tick off the team's actions, which change the facts. *Skip ahead* passes a dull stretch, and *Skip lulls for me* does so by itself.
- **Debrief.** Ending a drill gives a chart, each clue's response time and the whole story with your notes, to print or to take away as Markdown.
- **Script.** Write your own facts, actions, injects and *consequences*, which are what the pretend system does by itself. A script can be downloaded, and opened in another browser.
- **Room screen.** This is a second tab of the same browser, for a projector. It shows the clock and only the news that has been read out.

## The rules, and what's proved

**No inject is offered that contradicts the current facts.** It's proved that every fact which an offered inject depends on holds, that no two offers disagree about a fact, and that only an offered inject can be marked as read. It's also proved that a swamped team is offered only urgent news, and that nothing else keeps back a true inject that's due. That injects come due on time, that actions and consequences change the right facts, and when a team counts as swamped are only tested. The page goes by the facts that the author listed, and can't judge an inject's words.

**Skipping ahead processes consequences in the same order as waiting would.** It's proved, for any script and from any point, that a skip leaves exactly the drill that visiting every second would, down to the order and times in its log. The two share the code that runs a single second, which is only tested. So is the choice of where a skip stops.

**Response time is counted from when a clue was actually read out.** It's proved that if a clue is read, time passes and an action answers it, its response time is just the time since the reading. No later move changes a reading's time, or a response time once it's taken, short of undoing or unticking. The time of a clue that's marked *Answered* by hand, and the debrief's sums, are only tested.

The proofs are in site/src/rules: news.stet, passing_time.stet, and response_rule.stet with moves.stet. They cover a drill at a given second. The stopwatch, saving, undo, the editor and all that's drawn are only tested, by page tests that read the figures back, and by random scripts that are played both with skips and second by second.

## What the brief left open

- A team is swamped when three clues await an answer, or as many as the script's Setup says, or while you hold the news. Urgent news still gets through. *Answered* or *Set aside* takes a clue off the count.
- A fact has two states. An inject that's due but untrue is withdrawn for good, unless it's set to wait. That can happen while you're reading it, and it then counts as never heard.
- Each action, inject and consequence happens at most once. A consequence whose conditions fail doesn't happen, unless it's cued again. Within a second, consequences go in the script's order and injects come last.
- Response times are on the drill's clock. Skipped time counts, and the debrief says how much there was. Paused time doesn't, so reading a clue restarts a paused clock. A clue that the team had already dealt with has no response time.
- You can't skip while a card is on offer. The page skips by itself only if you ask it to, after 20 seconds with no move and no open clue.
- An action can be unticked unless a later move depends on it. A drill that has ended can't be resumed.
- The clock runs on through a reload. If the page is closed or asleep for over 15 minutes, it's paused where it was left. If the device's clock is set back, the drill's carries on, and loses at most the few seconds since the page last noted the time. It stops at 24 hours.
- An item of the script can't be deleted while another refers to it.

## The code

In site/src, rules/ has the types and plain functions, state/ has what's saved, views/ and editor/ draw the screens, and sample/ is the drill that comes with the page. A run is saved as its moves, and the drill is replayed from them.

The page uses Stet's look, icons, dialog, toasts, tabs, menus, tooltips, shortcuts, MultiSelect, uploads, data_table, sortable and undo. It leaves out panes, since the console's columns reflow to fit a phone, and zoomable, since the chart is text that fits the window. Stet has no part for charts, so that one is drawn by hand.
