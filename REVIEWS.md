# Reviews

## 2027-01-09, of d2315b1

I drove the released page in Chromium. Each case below starts from the example as it opened that day, with Orchestra and Strings on January 18, Chamber on the 19th and Finale on the 21st.

**Tried, and found right.** For 80 random plans with extras, agreed fees, tied and past sessions, locks, pins and odd titles, I compared the total and every line of the payroll with a separate minute-by-minute model, and downloaded and imported the cue sheet. In those plans, 109 suggestions, 77 dialog prices and 66 better plans each changed the total by what they said, and no suggestion or better plan broke the rules for parts, pins, locks or the past. I also tried mistyped amounts and dates, German decimals, two tabs, an offer taken after midnight, full storage, a damaged save and file, replacing a plan and undoing that, the print layout, and the largest rates, counts and lengths. With 200 cues in 20 sessions, opening takes under a second and "Find a better plan" about two.

### Bugs

**1. A pasted sheet loses a row that has a ditto mark, with no warning.**

- Input: paste this into "Import a cue sheet", with a tab for each `→`. The last two notes are ditto marks.

      Number→Title→Minutes→Parts ready→Notes
      1m1→Main Title→30→2027-01-25→copyist ill
      1m4→Leaving Harbor→20→2027-01-25→"
      2m3→A Sail!→6→2027-01-25→"

- Right: all three cues get January 25, or the sheet is refused. README.md says that a row updates the cue that has its number, and SPEC.md that no cue is suggested before its parts are ready.
- Seen: it says "This adds 0 cues and updates 2", and warns only that it leaves out Notes. 2m3 keeps January 15, and is still offered "Move to Finale", four days before its parts are ready. New cues are lost in the same way: four new rows, with ditto marks in the middle two, add three cues.

**2. The suggestion for a session that runs over doesn't say which cue it moves.**

- Input: edit Orchestra, and set "Room is free until" to 12:15.
- Right: the suggestion names the cue, as every other suggested move does. README.md said that the moves that a suggestion lists are all that it makes, and she can't judge this one without knowing.
- Seen: the whole card is "Orchestra runs 20 min over. The room is free until 12:15. Saves $1,859.32", with the button "Move to Finale". Pressing that moves 4m4 Caravan from Monday to Thursday. Nothing names it, before or after.

### For the owner to decide

1. **An agreed fee isn't always the Fee,** though the ticket says that it is. README.md already asks about this, but there are two questions in it.
   - Below the minimum booking, which SPEC.md requires: Singer at 250 gets $288.00. The list of instruments still shows $250.00, and Save gives no warning beyond the dialog's standing hint.
   - Above the minimum booking, where SPEC.md asks for nothing more: give Viola a rate of 300 and an agreed fee of 900. Orchestra's Viola 1 to 4 play for 3 h 5 min and get $925.00, while 5 and 6 get $900.00. So a rate that was fiddled to give $900 still goes wrong when a cue moves, which is the ticket's complaint.
2. **A row that's cut short erases what it leaves off.** `Number,Title,Minutes,Parts ready,Horn,Violin` and then `1m1,Main Title,30` takes away that cue's parts date, 4 horns and 14 violins. The preview says only "updates 1". Should it be refused or warned of, as a row that's too long is?
3. **"Find a better plan" can miss by thousands.** With Singer at an agreed 900 it offers $73,265.99, and a second press saves $5,135.92 more. An instrument that no cue uses changes its answer too. Add a Soloist with a rate of 0 and an agreed fee of 5000, and it saves $6,102.34 in place of $11,238.23. At 25000, take its plan and press again: it says "No better plan was found", beside a suggestion that saves $325.92.
4. **Two short cues that bring in a section together get no warning.** Give 2m2 the same brass as 2m3. Strings still hires 11 brass players for those 21 minutes, and neither cue has a warning or a suggestion.
5. **A mistyped count is priced as no players.** Type `14+2` for Violin in 1m1's dialog, and it says "here now · Saves $570.50". The field turns red and Save is refused, so nothing is lost.
