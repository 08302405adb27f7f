# Reviews

## 2027-01-09, of d2315b1

I drove the released page in Chromium. Each case below starts from the example as it opened that day, with Orchestra and Strings on January 18, Chamber on the 19th and Finale on the 21st.

**Tried, and found right.** For 80 random plans with extras, agreed fees, tied and past sessions, locks, pins and odd titles, I compared the total and every line of the payroll with a separate minute-by-minute model, and downloaded and imported the cue sheet. In those plans, 109 suggestions, 77 dialog prices and 66 better plans each changed the total by what they said, and no suggestion or better plan broke the rules for parts, pins, locks or the past. I also tried mistyped amounts and dates, German decimals, two tabs, an offer taken after midnight, full storage, a damaged save and file, replacing a plan and undoing that, the print layout, and the largest rates, counts and lengths. With 200 cues in 20 sessions, opening takes under a second and "Find a better plan" about two.

### Bugs

**1. A pasted sheet loses a row that has a ditto mark, with no warning.**

- Input: paste this into "Import a cue sheet", with a tab for each `→`. The last two notes are ditto marks.

      Number→Title→Minutes→Parts ready→Notes
      1m1→Main Title→30→2027-01-25→copyist ill
      1m4→Leaving Harbor→20→2027-01-25→"
      2m3→A Sail!→6→2027-01-25→"

- Right: all three cues get January 25, or the sheet is refused. README.md says that a row updates the cue that has its number, and SPEC.md that no cue is suggested before its parts are ready.
- Seen: it says "This adds 0 cues and updates 2", and warns only that it leaves out Notes. 2m3 keeps January 15, and is still offered "Move to Finale", four days before its parts are ready. New cues are lost in the same way: four new rows, with ditto marks in the middle two, add three cues.

**2. The suggestion for a session that runs over doesn't say which cue it moves.**

- Input: edit Orchestra, and set "Room is free until" to 12:15.
- Right: the suggestion names the cue, as every other suggested move does. README.md said that the moves that a suggestion lists are all that it makes, and she can't judge this one without knowing.
- Seen: the whole card is "Orchestra runs 20 min over. The room is free until 12:15. Saves $1,859.32", with the button "Move to Finale". Pressing that moves 4m4 Caravan from Monday to Thursday. Nothing names it, before or after.

### For the owner to decide

1. **An agreed fee isn't always the Fee,** though the ticket says that it is. README.md already asks about this, but there are two questions in it.
   - Below the minimum booking, which SPEC.md requires: Singer at 250 gets $288.00. The list of instruments still shows $250.00, and Save gives no warning beyond the dialog's standing hint.
   - Above the minimum booking, where SPEC.md asks for nothing more: give Viola a rate of 300 and an agreed fee of 900. Orchestra's Viola 1 to 4 play for 3 h 5 min and get $925.00, while 5 and 6 get $900.00. So a rate that was fiddled to give $900 still goes wrong when a cue moves, which is the ticket's complaint.
2. **A row that's cut short erases what it leaves off.** `Number,Title,Minutes,Parts ready,Horn,Violin` and then `1m1,Main Title,30` takes away that cue's parts date, 4 horns and 14 violins. The preview says only "updates 1". Should it be refused or warned of, as a row that's too long is?
3. **"Find a better plan" can miss by thousands.** With Singer at an agreed 900 it offers $73,265.99, and a second press saves $5,135.92 more. An instrument that no cue uses changes its answer too. Add a Soloist with a rate of 0 and an agreed fee of 5000, and it saves $6,102.34 in place of $11,238.23. At 25000, take its plan and press again: it says "No better plan was found", beside a suggestion that saves $325.92.
4. **Two short cues that bring in a section together get no warning.** Give 2m2 the same brass as 2m3. Strings still hires 11 brass players for those 21 minutes, and neither cue has a warning or a suggestion.
5. **A mistyped count is priced as no players.** Type `14+2` for Violin in 1m1's dialog, and it says "here now · Saves $570.50". The field turns red and Save is refused, so nothing is lost.

## 2027-01-09, second review, of f519e90

The code is the same as above, so those two bugs are still open. I drove the released page in Chromium with real clicks and keys. Each case starts from the same example.

**Tried, and found right.** Dragging by mouse, keyboard and touch, and undoing 52 such moves. Double clicks on suggestions, Save and Remove, and Ctrl+Z in a dialog, in a field and during a drag. Call lists printed to PDF on Letter and A4, in dark mode and with fees hidden, and sessions of up to 267 players, who were all on the paper. Long call lists on a phone, sorting and searching, a session past midnight, six time zones, mistyped terms, and a tab that was frozen or reached by Back. About thirty odd sheets, with semicolons, quotes, formulas, other encodings and two tables in one. Placing the whole score from nothing, by suggestions and by "Find a better plan". About 1,300 random actions in two tabs raised no error, and the tabs' totals agreed at each check. I didn't check the pay against a model again.

### Bugs

**1. An import drops a filled column that has no heading, with no warning.**

- Input: paste this into "Import a cue sheet", with a tab for each `→`. It's how a spreadsheet copies a Violin heading that's merged over the firsts and seconds.

      Number→Title→Minutes→Violin→→Viola
      6m5→Ines Comes Home→15→8→6→6

- Right: the preview says that it leaves out the fifth column, or the sheet is refused. It warns of any other column that it leaves out, and refuses a row with more cells than headings.
- Seen: it says only "This adds 0 cues and updates 1". The cue goes from 14 violins to 8, so it's priced and hired six players short.
- A blank corner above the cue numbers is lost in the same way. Paste `→Title→Minutes→Horn`, `7m1→Main Title→5→2` and `7m2→Epilogue→10→4`, and there's no warning. Epilogue arrives with no number, and the row for 7m1 overwrites 1m1, which goes from 30 minutes to 5 and from 4 horns to 2.

### For the owner to decide

1. **The advice for a session that runs over can mislead.** This is apart from its unnamed cue.
   - It doesn't say when its move isn't enough. Take the better plan, and then set Finale's "Room is free until" to 13:10. For the 23 minutes over, it offers "Adds $6,609.14 · Move to Chamber". That leaves 3 minutes over, and the next offer adds $3,068.48. "Find a better plan" ends the overrun for $7,770.10, but its dialog shows only more cost and more idle time, and never says what they buy.
   - It can send her to book more time that she doesn't need. End the four sessions at 12:30, 17:15, 13:00 and 13:15. Orchestra's card says "None of its cues can move. Lengthen it, or add a session." Yet "Find a better plan" moves two of them, ends the overrun and saves $6,127.09.
2. **Renumbering cues in a sheet swaps their players and parts dates.** Import `Number,Title,Minutes`, `6m6,Ines Comes Home,15` and `6m5,The Salt Road,20`. Rows go by number, as README.md says, so Ines Comes Home, whose parts had no date, is now in Finale with 62 players and a date. The preview says only "updates 2". Should it list the cues whose titles change?
3. **Call lists don't say that two sessions overlap.** Start Strings at 10:00. The board says "Overlaps Orchestra", but the call lists have Violin 1 in both, at 09:00–12:15 and 10:00–13:11, with no warning. They do warn of overruns and late parts.
4. **A call list's second sheet has no session or date.** On A4, the example's Orchestra and Finale each run on to a sheet that has neither. On Letter, Strings' total is also alone on such a sheet.
5. **A pinned cue whose session is removed gets no suggestion.** Pin 1m3, remove Chamber and add a session. "Find a better plan" places Chamber's other cues, and lists 1m3 as still not placed, with 1 h 35 min spare in the new session. Nothing says that the pin is why.
