# Film Score Session Plan

A page for a composer's assistant. It places a score's cues in recording sessions, and shows who must be hired, how long they sit idle and what it all costs. When one short cue brings in a whole section, it says so and suggests a better home for it.

There's no server, and the plan is saved in the browser. The page is written in Stet, whose pages are experimental. It has been tried only in Chromium.

    stet run --watch    # serves it at http://127.0.0.1:8080
    stet test           # runs the tests, and with --scripts times a large score
    stet prove          # proves the claims
    stet release        # writes the site to site/dist

## Using it

It opens on an example of forty cues, with made-up rates. Choose "start your own plan" to clear it.

- **Sessions.** Drag cues into order, or lift one by its handle with Space and move it with the arrows. Click a cue to edit it and to see its price in each session. Take the suggestions one at a time, or press "Find a better plan" to rearrange the whole score.
- **Who plays when** charts each player's playing, waiting and release.
- **Call lists** prints each player's call, release, doubles and pay, or downloads them as CSV.
- **Cues** lists the score, and takes it to and from a spreadsheet. Dates are downloaded as 2027-03-15.
- **Rates & rules** has the rates, any agreed fees, the extras, each instrument's doubles, the players' names, the minimum bookings, overtime and breaks.

"Find a better plan" needn't find the best plan, but it never says that there's none while a suggestion has something to offer, and an instrument that no cue uses makes no difference to it. On a score of up to 50 cues it searches until it finds nothing more, so a second press finds nothing either. On a larger score it stops after one search, which is cut short if the sessions are very long, so another press may save more. A press took about a second on the example, and from one to six with 200 cues. A small score has no time limit, and one of 50 cues with every extra and no two cues alike took up to eleven.

For a session that runs over, the suggestion is the one move that does most to end that, and it says how far over the session would still be. If no single move helps, it points to "Find a better plan", unless the session is locked or past, and then it says so. A better plan names each session whose overrun it ends, and each that's still over, with its minutes.

Pin a cue to keep it in its session, though its place in the order may change, or lock a session to keep suggestions away from it. A session that's dated before today, by the browser's date, is treated as locked until it's given a later date. Anything can still be changed by hand.

In a sheet with no Number column, a row updates the one cue that has its title, and that cue keeps its number. If several have that title, the sheet is refused, and if none has, the row adds a cue.

A sheet that has anything under a blank heading is refused, and the first such column is named, counting from 1. A column that's blank all the way down is ignored.

A sheet with a ditto mark, which is a `"` alone in a cell, is refused, and the first row that has one is named. A note of several lines still imports if it's quoted as a spreadsheet quotes it. The text can't always say which is meant, so the rule is that an opening quote with nothing after it in its cell is a ditto mark. Its limit is that a quoted cell which begins with a line break is refused as one too. So is one that begins with the sheet's separator, such as its tab or comma, unless it's on one line and its row has all its cells. A mark that's itself quoted, as `""""`, hides nothing, and is read as plain text.

Two stray quotes, as in `"as above` and `12"`, can't be told from a quoted note either, and all that's between them is read as one cell. The preview warns of each row where that may have happened: one with a cell that holds the sheet's separator, if that cell has several lines or the row is short.

A sheet's dates may also be written as 3/12/2027 or 14.3.27, where a year of two digits is in the 2000s. The order is never guessed. The import asks whether the day or the month is first, and spells out the first such date as it will be read. The answer covers that whole sheet and no other, and a date that doesn't exist in that order refuses it.

A new cue has no date for its parts, and isn't suggested for a session until it's given one.

Undo (Ctrl+Z) goes back through up to 200 changes since the page was opened, or since another tab changed the plan. The buttons at the top save the plan to a file and open one. A browser that crashes may lose the last minute's changes.

## What a player costs

A player's total for a session has five parts. Every total, saving and price counts them all, and so do the searches and the warning on a costly cue.

- **Fee** is their paid time at the instrument's rate, with any overtime, or else the instrument's agreed fee.
- **Principal.** Chair 1 gets the instrument's premium, from 0 to 200% of their fee, even when playing alone.
- **Doubling.** A player gets one percentage of their fee for their first double in a session, and another for each further one, however many cues use it. Those are from 0 to 200, and start at 50 and 20.
- **Cartage** is the instrument's flat sum. Each chair gets it once for each date, in the earliest-starting session that hires the chair, with ties in the board's order. So a suggestion may shift cartage to or from a locked session, while leaving its cues alone.
- **On-costs** are the studio's percentage, from 0 to 100 with up to two decimals, of the fee, premium and doubling together. They're never charged on cartage or the room.

The premium and the doubling are each worked out from the fee alone, with a player's doubling percentages added first. They and then the on-costs are rounded up to the cent, for each player in each session. The example, and a plan from before there were extras, have no doubles, and no premiums, cartage or on-costs.

An instrument's dialog lists its doubles, whose names can't be blank or repeat, ignoring case. A double that's renamed stays in its cues, and one that a cue uses can't be removed. A cue's dialog takes the chairs that play each double, like `1 2`, and so does a sheet's column headed like `Flute/Piccolo`. A blank or 0 means none, and a sheet without the column leaves that double alone. A save or an import is refused if it would leave a double on a chair that the cue doesn't use.

Call lists name each player's doubles, even with fees hidden. After Fee they give each extra that isn't zero for the whole session, and Total if there's any. The payroll file always has Doubles, all four extras and Total.

### Agreed fees

An instrument's dialog takes an optional agreed fee, which like a rate is from 0 to 100,000, in whole cents. Left blank, the instrument is paid by the clock. Filled in, it's the Fee of each chair in each session that hires the chair, with no overtime, and the extras are worked out as from any fee. It changes nobody's hiring, call or release, and no bar in the chart. The example, and a plan from before there were agreed fees, have none.

A call list says "Agreed" under "Paid for" for a player who gets that sum. The list of instruments has an "Agreed fee" column once any instrument has one.

**An agreed fee can't undercut the minimum.** Nobody gets less than the minimum booking, or than their hourly rate for the time that they play. A player whose agreed fee falls short of either is paid for the longer of those two times, at the plain rate and rounded up to the cent, and "Paid for" gives that time. So a harp at $141.25 an hour with an agreed fee of $400.00 gets $423.75, for 3 h. To pay the lower sum, lower the hourly rate too.

## The rules that it keeps

### Proved, for every plan

- **Hiring.** A session hires the largest number of each instrument that any of its cues needs, no more and no fewer.
- **The clock.** Stretches of recording and full breaks take turns, by the plan's own terms. Each cue starts as soon as the one before it and any break are over, and the session ends with its last cue.
- **Times.** A player is called as their first cue starts, or at the session's start if the studio calls everyone then, and is released as their last cue ends. Their playing time is the length of their cues, and their idle time is the rest of the recording while they're there.
- **Pay.** A player with no agreed fee is paid for the minimum booking, and then for the fewest whole steps that cover their stay, with or without its breaks as the terms say. That's the "Paid for" time. The fee is that time at the instrument's rate, with overtime past the minimum, rounded up to the cent. A longer stay never pays less.
- **The least pay.** With or without an agreed fee, nobody gets less than their hourly rate for the minimum booking, or for the time that they play if that's longer.
- **Agreed fees.** Each chair that a session hires gets exactly its instrument's agreed fee, however long they stay, unless that's below their least pay. Then they get the least pay, rounded up to the cent. Nobody gets less than the agreed fee, and playing longer never pays less. For a given running order, an agreed fee never changes who's hired, or their call, release, playing or idle time.
- **Extras.** Chair 1 gets the premium, and no other chair does. A player has each double that any of the session's cues gives their chair, counted once. The premium, the doubling and the on-costs are the shares that are given above, each rounded up to the cent, and a player's total is exactly its five parts.
- **Cartage.** Each chair that's hired on a date gets its cartage exactly once that date, in the earliest-starting session that hires it. A tie goes to the session that the plan lists first.
- **Totals.** The room is billed for its minimum, and then for the fewest whole steps that cover the session, rounded up to the cent. An empty session costs nothing. A session's total is exactly its players' totals plus the room, and the plan's total is the sum of its sessions'.
- **Call lists** have one line for each player hired, with that chair's own name, times, doubles, fee and extras. A line gives the time that its fee is for, unless the player gets the agreed fee. The lines' totals and the room add up to the session's total.
- **Parts.** No suggestion moves a cue to a session that's before its parts are ready, or moves one whose parts have no date. The cue's dialog shows no price for such a move.
- **Suggestions** never lose or alter a cue, move a pinned cue to another session, change a locked session's cues, or make a session run over or further over. The saving that one states is the real difference in the total. The list of its moves has every cue that changes session, and no other.
- **The past.** No suggestion changes the cues of a session that's dated before today, or their order, even if it was offered on an earlier day. The cue's dialog shows no price for a move into or out of such a session.
- **A better plan.** The search only comes back with nothing if no suggestion has a move or a new order to offer. On a score of up to 50 cues, searching again that day from the plan that it gave finds nothing.
- **Overruns.** The minutes that a suggestion would leave a session over are its real running time less its room time. A better plan lists every session that runs over before it or after it.
- **The price** beside a session in the cue's dialog is what saving the cue there does to the total, with any other changes to the cue counted in.
- **Edits.** Saving, moving or removing a cue leaves the other cues as they were and in their order. Saving or removing a session or an instrument changes nothing else, except that a removed session's cues wait to be placed.
- **Importing** a sheet changes a cue only if a row matches it, by number or title, and couldn't mean another cue. A cue that's updated keeps its place, its pin and whatever the sheet has no column for. Each row that matches no cue adds one, and no other row does. New cues aren't placed, and the sessions, rates and terms don't change.
- **Imported values.** Each cue that a row adds or updates ends up with that row's number, title, minutes, parts date, players and doubles, for every column that the sheet has. A blank takes away a date, and a blank or a zero takes out an instrument. If a row stops short, its missing cells count as blanks. A date such as 3/12/2027 is only taken in the order that's given. A new cue has no parts date unless its row gives one.
- **Nothing is dropped unsaid.** Each filled cell of a sheet that's accepted is in a column that's read, or under a heading that's listed as left out.
- **The plan** never has a cue in two sessions, in a session that's gone, or needing an instrument or a double that isn't listed. No cue has a double on a chair that it doesn't use. A cue or an instrument that would break this isn't saved, and the plan stays as it was.

The three rules for imports start from the rows and columns that were found in the sheet. Finding those is only tested, as are the refusal of ditto marks and the warning about stray quotes.

The proofs are about the functions in site/src/rules, and stop at the numbers and plans that those return. They say nothing about a call that panics, as one would if a sum overflowed.

### Checked as the page runs

- The searches aren't proved. Each suggestion that they find is checked against the rules for parts, suggestions and the past, on every call, and is dropped if it fails. What's proved is that nothing gets past that check.
- A plan that's read from a file or from the browser is checked against the rule for the plan, and refused if it fails.

### Only tested

- That the page hands the rules the right plan and what she typed, and shows what they return. That covers everything that's drawn or printed, how a time is written, and the payroll file, whose Total column adds up to the plan's total. Tests read the figures and bars back, and check that a dialog keeps what she didn't change.
- That "today" is the browser's own date, on a page that's left open past midnight or whose computer has slept.
- That a cue from the dialog has no parts date but the one that she gave.
- That suggestions are found at all. The move for a costly cue, late parts or a cue with no session is compared with trying every move, and so is the place that Save picks in a session. "Find a better plan" is a random search, so it may miss the best plan. How much it saves, that it comes to an end, and that an unused instrument makes no difference to it are only tested.
- That a press of "Find a better plan" takes under ten seconds with 200 cues, in 4 to 20 sessions. test/large_score.py times it in Chromium.
- That every suggestion's card names each cue that it moves to another session, and that the cards and the better plan's dialog say what's left of an overrun. Tests read them, take them and compare.
- That the searches choose by the full cost. Their quick prices, with agreed fees and with cartage that shifts between sessions, are compared with the real totals.
- That the board lists two sessions that start together in the order that settles their cartage.
- Which names of doubles count as blank or the same, how a list of chairs is read from text, and that a refusal names the right double and chair.
- That a call list with every column fits a phone and the width of a sheet of A4. That's measured in Chromium, and hasn't been tried on paper.
- Which cues are pointed out as costly, and the sum in the warning. Only the count of players hired for just one cue is proved.
- The warnings about late parts, overruns and overlaps, the order of the sessions, and idle time for the whole score.
- How a cue sheet is written, how it's split into rows and cells and its headings are recognized, how numbers and titles are compared, and how the three numbers are got from a date such as 3/12/27. That a sound sheet is accepted at all, and when the order of its dates is asked for.
- That a plan from before there were extras, or agreed fees, costs what it did, by opening files that the old pages saved.
- That the dialog refuses an agreed fee that wouldn't do as a rate, and that an agreed fee changes no bar in the chart.
- Saving, Undo, starting a new plan, and that one tab doesn't erase another's changes, even from a dialog that was already open. Two saves within a few milliseconds can still lose one.

## Limits

- **Short rows.** A sheet's row that stops short has its missing cells taken as blanks, with no warning. That takes away the cue's parts date or players in those columns.
- **Renumbered cues.** Rows go by number, so two cues whose numbers are swapped in a sheet trade titles, and each title gets the other's session and whatever the sheet has no column for, such as its players and parts date. The preview gives only a count.
- **Two cues that bring in a section together** get no warning and no suggestion, since neither saves anything by leaving alone. "Find a better plan" can move both.
- **A mistyped count's price.** While a count in a cue's dialog can't be read, as with `14+2`, the prices take it as no players. Save is refused until it's mended.
- **Overlaps on call lists.** The board warns that two sessions overlap, but their call lists don't, even if they call the same chair.
- **A printout's second sheet.** A call list that runs on to a second sheet doesn't repeat its session or date there.
- **A pinned cue with no session,** as when its session was removed, gets no suggestion, and a better plan leaves it unplaced without saying that the pin is why. Unpin it, or place it by hand.

## What was decided where the brief is silent

- An agreed fee of 0 isn't a blank. Like any low fee it's made up to the minimum, with no overtime.
- Parts that are ready on a session's day are in time for it. A cue can still be put anywhere by hand, and the page warns if that's too early.
- A session has passed at midnight after its date, even if it runs on later. An open offer that would change it is then withdrawn. A cue that's moved into or out of one from its dialog goes last in its new session, as with a lock.
- A cue for three horns uses the first three chairs, so the higher chairs are released first.
- The sum in a costly cue's warning is what its session pays those players. A move saves less if their cartage only shifts to a later session that day.
- A session's cartage goes by its own date and starting time, even if it runs past midnight or calls a player late.
- A player's doubles are listed in their instrument's order. In the payroll file, the room's row leaves Doubles and the four extras blank.
- A double's name is checked when its instrument is saved, and not when a plan's file is opened, as with an instrument's own name.
- A sheet is refused if one of its headings could be two things, as when Flute has the double Piccolo and another instrument is called Flute/Piccolo.
- On a phone, a call list with doubles or extras has a card for each player. On paper it's in smaller type if it has more than ten columns, and a long list runs on to a second sheet.
- A break comes when it's due, between two takes of a cue if need be. There's one kind of break, so a day with a lunch hour is two sessions.
- Idle time is time between a player's call and release in which others are recording. Breaks don't count, and nor does paid time after release.
- The room is billed for the time that a session runs, with a minimum of its own. An empty session is taken to be canceled, and costs nothing.
- A cue is pointed out when two or more players are hired for it alone. A cue that's doing no harm is only suggested elsewhere if that saves 10.00 or more.
- If another tab changes or removes a cue, session or instrument while its dialog is open, that dialog says so, and won't save or remove it. The two tabs' edits aren't merged.
- In a sheet with a Number column, a row updates the cue that has its number, or if neither has a number, its title. Cues that share a number are told apart by their titles, and if that doesn't settle it, the sheet is refused. So is one that would add two cues with one number.
- The order of a sheet's dates is asked again after a paste or a new file, and is kept while she types a correction.
- An instrument called Number, Slate, Title, Minutes or Parts ready can't have a column in an imported sheet.
- At most three waiting cues are suggested at a time, and those that have somewhere to go come first.
- Changing the currency changes the symbol, and converts nothing.

## The code

site/src/rules has the rules and the searches, with no page in them. `terms`, `hiring`, `plan`, `proposal`, `prospects` and `cue_sheet` have most of the claims. The spec functions in `terms` state the clock and the pay apart from the code that works them out, and have to stay apart. site/src/desk.stet holds the open plan, and site/src/views draws it.

The page uses Stet's look, data tables, sortable lists, dialogs, tabs, menus, toasts, tooltips, shortcuts, file buttons, icons and undo. It leaves three parts that might have fit:

- extra/data_table for the chart, whose lanes share one clock, with breaks drawn down through all of them.
- widgets/combobox for "Copy the players of", since a plain select does for one score's cues. Nor is its MultiSelect used for a double's chairs, which are typed just as they are in a sheet.
- extra/panes for the sidebar, which has to drop below the board on a phone.
