# Film Score Session Plan

A page for a composer's assistant. It places a score's cues in recording sessions, and shows who must be hired, how long they sit idle and what it all costs. When one short cue brings in a whole section, it says so and suggests a better home for it.

There's no server, and the plan is saved in the browser. The page is written in Stet, whose pages are experimental. It has been tried only in Chromium.

    stet run --watch    # serves it at http://127.0.0.1:8080
    stet test           # runs the tests
    stet prove          # proves the claims
    stet release        # writes the site to site/dist

## Using it

It opens on an example of forty cues, with made-up rates. Choose "start your own plan" to clear it.

- **Sessions.** Drag cues into order, or lift one by its handle with Space and move it with the arrows. Click a cue to edit it and to see its price in each session. Take the suggestions one at a time, or press "Find a better plan" to rearrange the whole score.
- **Who plays when** charts each player's playing, waiting and release.
- **Call lists** prints each player's call, release and fee, or downloads them as CSV.
- **Cues** lists the score, and takes it to and from a spreadsheet. Dates there are written as 2027-03-15.
- **Rates & rules** has the rates, the players' names, the minimum bookings, overtime and breaks.

Pin a cue or lock a session to keep suggestions away from it. Undo (Ctrl+Z) goes back through the changes since the page was opened, or since another tab changed the plan. The buttons at the top save the plan to a file and open one.

## The rules that it keeps

These are proved, for every plan:

- **Hiring.** A session hires the largest number of each instrument that any of its cues needs, no more and no fewer.
- **Pay.** Every player gets at least the minimum booking. Time past it is paid in whole steps at the overtime rate, and a fee is rounded up to the cent. A session's total is exactly the fees on its call list plus the room, and the plan's total is the sum of its sessions'.
- **Times.** A player is there for the whole of every cue that needs them, and is released as the last of those ends. The session's clock has a full break after each stretch of playing that the studio allows.
- **Parts.** No suggestion moves a cue to a session that's before its parts are ready, or moves one whose parts have no date.
- **Suggestions** never lose or alter a cue, move a pinned cue to another session, change a locked session, or make a session run over or further over. The saving that one states is the real difference in the total.
- **The plan** never has a cue in two sessions, in a session that's gone, or needing an instrument that isn't listed. A plan that's read from a file or from the browser is checked for this, and refused if it fails.

The searches themselves aren't proved. Each thing that they find is checked against the rules for parts and suggestions, on every call, and is dropped if it fails. What's proved is that nothing gets past that check.

These are only tested:

- Playing and idle time, and that a player is called no sooner than they need be. These are compared with a session that's played out minute by minute. If breaks are unpaid, overtime is counted from them.
- The time at which each cue starts, and the length of time that the room is billed for.
- That suggestions are found at all, and that a costly cue's is the cheapest single move, which is compared with trying every move. "Find a better plan" is a random search, so it may miss the best plan.
- Which cues are pointed out as costly. Only the count of players hired for just one cue is proved.
- Everything that's drawn or printed, cue sheets, saving and Undo. Page tests read the figures and bars back and compare them with answers worked out by hand.

## What was decided where the brief is silent

- Parts that are ready on a session's day are in time for it. A cue can still be put anywhere by hand, and the page warns if that's too early.
- A cue for three horns uses the first three chairs, so the higher chairs are released first. Nobody doubles on a second instrument, and a principal has the same rate as the section.
- A break comes when it's due, between two takes of a cue if need be. There's one kind of break, so a day with a lunch hour is two sessions.
- Idle time is time between a player's call and release in which others are recording. Breaks don't count, and nor does paid time after release.
- The room is billed for the time that a session runs, with a minimum of its own. An empty session is taken to be canceled, and costs nothing.
- A cue is pointed out when two or more players are hired for it alone. A cue that's doing no harm is only suggested elsewhere if that saves 10.00 or more.
- Changing the currency changes the symbol, and converts nothing.

## The code

site/src/rules has the rules and the searches, with no page in them. `terms`, `hiring`, `plan` and `proposal` have most of the claims. site/src/desk.stet holds the open plan, and site/src/views draws it.

The page uses Stet's look, data tables, sortable lists, dialogs, tabs, menus, toasts, tooltips, shortcuts, file buttons, icons and undo. It leaves three parts that might have fit:

- extra/data_table for the chart, whose lanes share one clock, with breaks drawn down through all of them.
- widgets/combobox for "Copy the players of", since a plain select does for one score's cues.
- extra/panes for the sidebar, which has to drop below the board on a phone.
