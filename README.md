# Film Score Session Plan

This page is for a film composer's assistant. She places a score's cues, which are its separate pieces, in recording sessions. The page shows who must be hired, how long they sit idle and what it all costs. When one short cue brings in a whole section, it says so and suggests a better home for the cue. Then it prints the call lists.

There's no server, and the plan is saved in the browser. The page is written in Stet, whose pages are experimental. It has been tried only in Chromium.

## From a cue sheet to call lists

Run `stet run --watch` in this folder, and open http://127.0.0.1:8080. A first visit shows an example of forty cues, with made-up rates. These steps keep its rates, and plan a score of five cues.

1. Choose "start your own plan".
2. Press "Add session" and then "Save", and do the same again. Session 1 is today and Session 2 is tomorrow, each from 10:00 to 14:00.
3. Under **Cues**, press "Import a cue sheet" and paste this. The page says "This adds 5 cues and updates 0." Press "Import".

       Number,Title,Minutes,Parts ready,Horn,Violin
       1m1,Main Title,90,2027-01-04,4,8
       1m2,The Chase,60,2027-01-04,4,8
       2m1,The Letter,80,2027-01-04,,6
       2m2,Nightfall,60,2027-01-04,,6
       2m3,Fanfare,5,2027-01-04,4,

4. Under **Sessions**, press "Find a better plan" and then "Use this plan". The Letter and Nightfall go in Session 1, and the three cues with horns go in Session 2. The total is $8,903.71, for 18 player calls.
5. Now make a mistake. Click Fanfare, choose Session 1 and press "Save". The total rises to $10,107.30, and a suggestion says "2m3 Fanfare brings in the whole brass section". Press its "Move to Session 2", which saves $1,203.59.
6. Open **Call lists**. Session 1 costs $3,230.70 and Session 2 costs $5,673.01. In Session 2, Horn 1 is called at 10:00, is released at 13:05 and gets $421.04. Press "Print", or "Download for payroll" for a CSV file.

A cue's dialog shows its price in each session. You can also drag cues into order, or lift one by its handle with Space and move it with the arrows. **Who plays when** charts each player's playing, waiting and release. **Rates & rules** has the studio's terms, and each instrument's rate and players' names.

## What is proved, and what is only tested

It's proved, for every plan, that a session hires just the players that its cues need, that nobody gets less than the minimum booking, and that the totals are exact to the cent. No suggestion puts a cue in a session before its parts are ready, and each one saves what it says. An edit leaves the other cues alone, and an import changes only the cues that its rows match.

The searches aren't proved. Each suggestion that they find is checked against the rules on every call, and is dropped if it fails. What's proved is that nothing gets past that check.

It's only tested that the searches find good moves, that a sheet's text is split into the right rows and columns, and that a plan is saved. It's also only tested that the page hands the rules the right plan and what she typed, and shows what they return. That covers all that's drawn, printed or downloaded, whose figures and bars the tests read back.

The proofs are about the functions in site/src/rules, and stop at the numbers and plans that those return. They say nothing about a call that panics, as one would if a sum overflowed.

## The rules

Each subject has its rules, limits and decisions. **A rule is proved only if it's listed as proved.** The others rest on tests.

### Cues and sessions

These rules are proved:

- A plan never has a cue in two sessions, in a session that's gone, or needing an instrument or a double that isn't listed. No cue has a double on a chair that it doesn't use. A cue or an instrument that would break this isn't saved, and the plan stays as it was.
- Saving, moving or removing a cue leaves the other cues as they were and in their order. Saving or removing a session or an instrument changes nothing else, except that a removed session's cues wait to be placed.
- The price beside a session in a cue's dialog is what saving the cue there does to the total, with any other changes to the cue counted in. A move has no price unless the cue's parts are ready in time, and neither session is locked or past.

Anything can be changed by hand, and the board warns of late parts, overruns and sessions that overlap. A dialog keeps what she didn't change, and a new cue has no date for its parts until she gives it one. A cue that's moved from its dialog takes the cheapest place in its new session, or goes last if the move has no price. A test compares that with trying every place.

While a count in a cue's dialog can't be read, as with `14+2`, the prices take it as no players. Save is refused until it's mended.

### Hiring and times

These rules are proved:

- A session hires the largest number of each instrument that any of its cues needs, no more and no fewer.
- Stretches of recording and full breaks take turns, by the plan's own terms. Each cue starts as soon as the one before it and any break are over, and the session ends with its last cue.
- A player is called as their first cue starts, or at the session's start if the studio calls everyone then, and is released as their last cue ends. Their playing time is the length of their cues, and their idle time is the rest of the recording while they're there.

So breaks aren't idle time, and nor is paid time after release. A break comes when it's due, between two takes of a cue if need be. There's one kind of break, so a day with a lunch hour is two sessions. A cue for three horns uses the first three chairs, so the higher chairs are released first.

The order of the sessions, how a time is written, and the idle time for the whole score are only tested.

### Fees and totals

These rules are proved:

- A player who's paid by the clock is paid for the minimum booking, and then for the fewest whole steps that cover their stay, with or without its breaks as the terms say. Their fee is that time at the instrument's rate, with overtime past the minimum, rounded up to the cent. A longer stay never pays less.
- Nobody gets less than their **least pay**, which is their hourly rate for the minimum booking, or for the time that they play if that's longer.
- The room is billed for its own minimum, and then for the fewest whole steps that cover the session, rounded up to the cent. An empty session is taken to be canceled, and costs nothing.
- A player's total is exactly their fee plus the four extras. A session's total is exactly its players' totals plus the room, and the plan's total is the sum of its sessions'.

Every saving, price and warning counts the full cost. That the searches do too is tested, by comparing their quick prices with the real totals. Changing the currency changes the symbol, and converts nothing.

### Extras and doubles

The four extras are proved. Each percentage is rounded up to the cent, for each player in each session.

- **Principal.** Chair 1 gets the instrument's premium, as a percentage of their fee, even when playing alone. No other chair does.
- **Doubling.** A player has each double that any of the session's cues gives their chair, counted once. They get one percentage of their fee for the first, and another for each further one, and those are added before rounding.
- **Cartage** is the instrument's flat sum. Each chair that's hired on a date gets it exactly once, in the earliest-starting session that hires it. A tie goes to the session that the plan lists first.
- **On-costs** are the studio's percentage of the fee, premium and doubling together. They're never charged on cartage or the room.

The premium and the two percentages for doubles are from 0 to 200, and those two start at 50 and 20. On-costs are from 0 to 100, with up to two decimals. The example has no doubles or extras. Nor has a plan from before there were any, which costs what it did.

Cartage goes by a session's own date and starting time, even if it runs past midnight or calls a player late. The board lists tied sessions in the order that settles it. A suggestion may shift cartage to or from a locked session, while leaving its cues alone.

An instrument's dialog lists its doubles, whose names can't be blank or repeat, ignoring case. As with an instrument's own name, that's checked when it's saved, and not when a plan's file is opened. A double that's renamed stays in its cues, and one that a cue uses can't be removed. A cue's dialog takes the chairs that play each double, like `1 2`, where a blank or 0 means none. A refusal names the double and the chair at fault.

### Agreed fees

An instrument's dialog takes an optional agreed fee, which like a rate is from 0 to 100,000, in whole cents. Left blank, the instrument is paid by the clock. These rules are proved:

- Each chair that a session hires gets exactly the agreed fee, however long they stay and with no overtime, unless that's below their least pay. Then they get the least pay, rounded up to the cent. The extras are worked out as from any fee.
- Nobody gets less than the agreed fee, and playing longer never pays less.
- For a given running order, an agreed fee never changes who's hired, or their call, release, playing or idle time.

A call list says "Agreed" under "Paid for", or else gives the time that the least pay is for. So a harp at $141.25 an hour with an agreed fee of $400.00 gets $423.75, for 3 h. To pay the lower sum, lower the hourly rate too. A fee of 0 isn't a blank, and is made up like any low fee.

An agreed fee changes no bar in the chart. The list of instruments has an "Agreed fee" column once any instrument has one. The example has none. Nor has a plan from before there were any, which costs what it did.

### Suggestions

She can pin a cue to keep it in its session, though its place in the order may change, or lock a session to keep suggestions away from it. A session is past from the midnight after its date, even if it runs on later, and is treated as locked until it's given a later date. An open offer that would change it is then withdrawn. "Today" is the browser's own date, even on a page that's left open or whose computer has slept.

It's proved that no suggestion breaks these rules:

- It never moves a cue to a session that's before its parts are ready, or moves one whose parts have no date.
- It never loses or alters a cue, moves a pinned cue to another session, or makes a session run over or further over.
- It never changes the cues of a locked or past session, or their order, even if it was offered on an earlier day.
- The saving that it states is the real difference in the total, and the list of its moves has every cue that changes session, and no other.
- The minutes that it would leave a session over are that session's real running time less its room time.

Parts that are ready on a session's day are in time for it. A cue is pointed out when two or more players are hired for it alone, and of that warning only the count of players is proved. Its sum is what the session pays them, so a move saves less if their cartage only shifts to a later session that day. A cue that's doing no harm is only suggested elsewhere if that saves 10.00 or more. At most three waiting cues are suggested at a time, and those that have somewhere to go come first. Every card names each cue that it moves to another session.

For a session that runs over, the suggestion is the one move that does most to end that, and it says how far over the session would still be. If no single move helps, it points to "Find a better plan", unless the session is locked or past, and then it says so.

Two cues that bring in a section together get no warning and no suggestion, since neither saves anything by leaving alone. A pinned cue with no session, as when its session was removed, gets no suggestion either. She can unpin it, or place it by hand.

That suggestions are found at all is only tested. The move for a costly cue, late parts or a cue with no session is compared with trying every move.

### The better plan

"Find a better plan" rearranges the whole score, so it can move two cues that only save money together. Its offer is a suggestion, and keeps every rule for one. These rules are proved too:

- It only finds nothing if no suggestion has a move or a new order to offer.
- On a score of up to 50 cues, it searches until it finds nothing more, so searching again that day from the plan that it gave finds nothing.
- It lists every session that runs over before it or after it.

Its dialog names each session whose overrun it ends, and each that's still over, with its minutes. It leaves a pinned cue that has no session unplaced, without saying that the pin is why.

It's a random search, so it may miss the best plan. How much it saves, that it comes to an end, and that an instrument which no cue uses makes no difference to it are only tested.

On a score of more than 50 cues it stops after one search, so another press may save more. A search is cut short if the sessions are very long. A press took about a second on the example, and from one to six with 200 cues. test/large_score.py allows it ten in Chromium, with 200 cues in 4 to 20 sessions. A small score has no time limit, and one of 50 cues with every extra and no two cues alike took up to eleven.

### Importing a cue sheet

**Cues** lists the score, downloads it as a sheet, and imports one that's pasted or chosen as a UTF-8 file. Its first row needs the headings Title and Minutes. It may also have Number (or Slate), Parts ready, each instrument's name, and each double's, like `Flute/Piccolo`, whose cells list its chairs as in a cue's dialog.

Once the rows and columns have been found, these rules are proved:

- A cue is changed only if a row matches it, and couldn't mean another cue. It keeps its place, its pin and whatever the sheet has no column for.
- Each row that matches no cue adds one, and no other row does. A new cue isn't placed, and has no parts date unless its row gives one. The sessions, rates and terms don't change.
- A row's cue ends up with that row's value for every column that the sheet has. A blank takes away a date, and a blank or a zero takes out an instrument. If a row stops short, its missing cells count as blanks.
- A date such as 3/12/2027 is only taken in the order that's given.
- Each filled cell of a sheet that's accepted is in a column that's read, or under a heading that's listed as left out.

The rest is only tested, as is how a sheet is written, how numbers and titles are compared, how a date's numbers or a list of chairs is read, and that a sound sheet is accepted at all.

**Matching.** A row matches the cue that has its number, or if neither has a number, its title. Cues that share a number are told apart by their titles, and if that doesn't settle it, the sheet is refused. So is one that would add two cues with one number. With no Number column, a row matches the one cue that has its title, which keeps its number, and the sheet is refused if several have it.

Since rows go by number, two cues whose numbers are swapped in a sheet trade titles. Each title gets the other's session and whatever the sheet has no column for, and the preview gives only a count. Nor does it warn of a row that stops short.

**Columns.** A sheet that has anything under a blank heading is refused, and the first such column is named, counting from 1. A column that's blank all the way down is ignored. A sheet is also refused if it would leave a double on a chair that the cue doesn't use, or if a heading could be two things, as when Flute has the double Piccolo and another instrument is called Flute/Piccolo. An instrument called Number, Slate, Title, Minutes or Parts ready can't have a column.

**Dates** are downloaded as 2027-03-15. They may also be written as 3/12/2027 or 14.3.27, where a year of two digits is in the 2000s. The import never guesses, but asks whether the day or the month is first, and spells out the first such date as it will be read. The answer covers that whole sheet and no other, and a date that doesn't exist in that order refuses it. The question is asked again after a paste or a new file, but not while she types a correction.

**Ditto marks.** A sheet with a ditto mark, which is a `"` alone in a cell, is refused, and the first row that has one is named. A note of several lines still imports if it's quoted as a spreadsheet quotes it. The text can't always say which is meant, so an opening quote with nothing after it in its cell is taken for a ditto mark. A quoted cell that begins with a line break is therefore refused too. So is one that begins with the sheet's separator, such as its tab or comma, unless it's on one line, in a row below the headings that has all its cells. A mark that's itself quoted, as `""""`, hides nothing, and is read as plain text.

**Stray quotes.** Two of them, as in `"as above` and `12"`, can't be told from a quoted note, and all that's between them is read as one cell. The preview warns of each row where that may have happened. That's a row with a cell that holds the separator, if the cell has several lines or the row is short.

### Call lists

It's proved that a call list has one line for each player hired, with that chair's own name, times, doubles, fee and extras. A line gives the time that its fee is for, unless that's a flat sum. The lines' totals and the room add up to the session's total.

That time is under "Paid for". A list names each player's doubles in their instrument's order, even with fees hidden. After Fee it gives each extra that isn't zero for the whole session, and Total if there's any. The payroll file always has Doubles, all four extras and Total, and its Total column adds up to the plan's total. The room's row there leaves Doubles and the extras blank.

On a phone, a list with doubles or extras has a card for each player. On paper it's in smaller type if it has more than ten columns. That every column fits a phone and the width of A4 is measured in Chromium, and hasn't been tried on paper. A long list runs on to a second sheet, which doesn't repeat its session or date. Call lists don't warn that two sessions overlap, even if they call the same chair.

### Saving, Undo and other tabs

The buttons at the top start a new plan, save the plan to a file and open one. A plan that's read from a file or from the browser is checked against the first rule for cues and sessions, and is refused if it fails. A browser that crashes may lose the last minute's changes.

Undo (Ctrl+Z) goes back through up to 200 changes since the page was opened, or since another tab changed the plan.

One tab doesn't erase another's changes, though two saves within a few milliseconds can still lose one. If another tab changes or removes a cue, session or instrument while its dialog is open, that dialog says so, and won't save or remove it. The two tabs' edits aren't merged.

## The code

    stet test           # runs the tests, and with --scripts times a large score
    stet prove          # proves the claims
    stet release        # writes the site to site/dist

site/src/desk.stet holds the open plan, and site/src/views draws it, with the advice's sentences in `phrases`. site/src/rules has the rules and the searches, with no page in them:

- `plan` is the document and its edits, and `plan_cartage` has its proofs about cartage.
- `terms`, `hiring` and `calls` work out the times, the pay and the call lists.
- `advice` finds the suggestions, and `planner` finds a better plan. Both try changes on a `layout`, which `pricer` prices, and both go through the check in `proposal`. `prospects` has the prices for a cue's dialog.
- `cue_sheet` imports a sheet, by the steps in sheet/. There `rows`, `columns` and `writing` are the tested part, and `unread`, `matching` and `cells` are the proved part.

The spec functions, the tests' slow models, `Pricer` and the check in `propose` each work something out a second way, on purpose. Keep them apart from the code that they're compared with.

A file's tests are beside it, and those for a subject that crosses several screens are at the top of site/src. The page tests share their helpers in pages.tests, and all share the plans in rules/fixtures.tests. readme.tests follows the six steps above.

The page uses Stet's look, data tables, sortable lists, dialogs, tabs, menus, toasts, tooltips, shortcuts, file buttons, icons and undo. It leaves three parts that might have fit:

- The chart doesn't use extra/data_table, since its lanes share one clock, with breaks drawn down through all of them.
- "Copy the players of" doesn't use widgets/combobox, since a plain select does for one score's cues. Nor is its MultiSelect used for a double's chairs, which are typed just as they are in a sheet.
- The sidebar doesn't use extra/panes, since it has to drop below the board on a phone.
