# Reviews

## 2027-01-09, at e129a69

I drove the built page in Chromium. I opened about 230 generated plans, with bookings and No
changeovers, and made about 5,800 random changes to them by pointer, keys, file and Undo. After each,
I compared the needs, shares, waits, shifts, totals, absences and table with a separate Erlang C and a
check that no cheaper shifts exist. They all agreed, as did the shifts and figures of the ticket's
first four cases. I also tried odd counts, files, names and numbers, two tabs, Undo behind each dialog,
full storage, the exports, printing, a phone's screen and the largest plan, which opens in under a
second.

### Bugs

1. **A counts file that can't be read is left out with no warning, if a good one follows it.**
   - Input: press Start your own night, Add counts and Add from a file, and choose both of these at
     once, in this order. Then press Use these counts, and Fit under Calls per hour.

         printf 'Time,Calls,Minutes\r\n22:00\x9623:00,30,18\r\n' > mon.csv   # An en dash in Windows-1252
         printf '22:00-23:00,10,18\r\n' > tue.csv

   - Right: the dialog reads mon.csv or says that it couldn't, as it does when that file is chosen
     alone or last. Otherwise she plans without a night's counts, and isn't told. With mon.csv in
     UTF-8, Fit gives 20 calls an hour and a need of 8.
   - Seen: the dialog has Tuesday's line, says "1 count." and shows no warning. Fit gives 10 calls an
     hour and a need of 5. A first file of over 200,000 bytes is dropped in the same way.
2. **A Turkish name in capitals is counted as a second person.**
   - Input: in the example, book `Aydın` and then `AYDIN`, both for 20:00–00:00, and turn on Booked only.
   - Right: the second is refused, and 20:00 has 1 on duty and is 3 short. README.md says that names
     which differ only in case are one person, whose bookings can't overlap.
   - Seen: both are accepted, and 20:00 has 2 on duty and is 2 short. `Işık` and `IŞIK` do the same,
     as do `İpek` and `ipek`.
3. **A counts file whose lines end in a bare carriage return is refused for a fault that it doesn't
   have.** This is minor, since nothing is lost.
   - Input: add the file from `printf '22:00,14,18\r23:00,9,20\r'`.
   - Right: "2 counts.", since the dialog shows two good lines, and accepts them once a space is typed.
   - Seen: under those lines it says "Line 1: Give a time, the number of calls, and their minutes if
     you know them.", and Use these counts is off.

### For the owner to decide

I saw each of these. They look deliberate or are known gaps, but could hurt someone.

- **One count at half past doubles the hourly ones.** On the blank night, `22:00, 14` and `23:00, 14`
  fit to 14 calls an hour and a need of 6. Add `03:30, 1`, and they fit to 28 and a need of 10. The
  dialog's list and its sample change to "a half hour", but nothing else warns her. Adding a
  half-hourly file to an hourly one does the same.
- **Headings are skipped unread.** Under `Time,Minutes,Calls`, the line `22:00,18,30` becomes 18 calls
  of 30 minutes. `midnight, twelve` is taken for headings, and dropped with no warning.
- **Names that look the same can be two people.** `Ann Lee` can be booked again at the same time with
  two spaces, a no-break space or an invisible character in it, and then counts twice.
- **A pinch on a curve's chart redraws the curve and saves it,** where on the staircase it zooms. On
  the example at a phone's width, one pinch cut the need at 23:30 from 8 to 6. Undo brings it back.
- **No changeovers can leave no shifts at all,** which is README.md's open question. It only takes
  turning it on in the example and closing at 05:00. With bookings, Copy the shifts then gives those
  alone, and neither it nor the CSV says that they're only the booked people.
- **An open counts dialog keeps what another tab corrects, and repeats what it restores.** If the other
  tab changes `22:00, 14` to `22:00, 4`, the dialog has both. If it starts over and presses Undo, the
  dialog has every count twice. It does say that it added counts from another tab.
- **Undo stops after 200 steps,** which README.md doesn't say, and each press of an arrow key is one.
  After Replace and 200 nudges of a point, the replaced plan can't be had back.
- **The spare is on top of the need, and not the minimum.** With a minimum of 2 and a spare, one
  absence leaves someone alone at 07:00 in the example, under "Every half hour still meets the target."

## 2027-01-09, a second look, at 3357cab

The code is as it was above, so I left the arithmetic alone, and drove the built page in Chromium. I
tried Ctrl+Z in each kind of control, the keys after the mouse, Fit on uneven counts, eight browser
languages, high contrast, right-to-left names, double taps, a frozen tab, the Back button, and plans
and counts files that were cut short, doubled or over the limits. I also made about 1,150 random
changes in two tabs, and both always showed the plan that a fresh tab did. I didn't retry the bugs above.

### Bugs

1. **After Ctrl+Z in a dialog, the page can show one target and staff for another.**
   - Input: in the example, type `95` over the 80 in "The fewest to answer", and press Enter. Press Add
     a booking, then Ctrl+Z in the empty name, then Cancel, and then the Undo button.
   - Right: the field says 80, as it does without the Ctrl+Z. SPEC.md says that the need shown meets
     the target, and 95% takes 9 at the peak, with 11 shifts and 70 hours.
   - Seen: it still says "The fewest to answer 95 %", beside the needs and shifts for 80%: 8 at the
     peak, 9 shifts and 54 hours. Nothing warns her. The field stays wrong through Start over and
     Enter, and comes right when she goes into it and leaves it. The counts dialog does the same, as
     does one Ctrl+Z too many after typing in either. It catches the field that was last typed in, so
     the seconds, the minimum and a half hour's calls go wrong too.
2. **Ctrl+Z twice in a number field undoes the earlier change, and keeps the later one.**
   - Input: in the example, type `95` for the percent and press Enter. Type `20` for the seconds and
     press Enter. Press Ctrl+Z twice, and click the page's title.
   - Right: 80% within 60 seconds, with both undone. If the key only edits the field that she's in,
     it's 95% within 60.
   - Seen: the first press shows 60 seconds. The second shows 80%, and puts the seconds back to 20. The
     saved plan has 80% within 20 seconds, a target that she never had.
3. **Click a point and press Delete, and its neighbor is removed.**
   - Input: in a window 1,366 pixels wide, open the example's line from 12:00 to 12:00. Choose 23:30,
     and type `16` for its calls. Click the middle of the calls point at 23:00, and press Delete.
   - Right: the point at 23:00 goes, since it's the one that was clicked, and the panel shows it.
   - Seen: the point at 23:30 goes, and the one at 23:00 stays. Likewise, a drag moves the point at
     23:00, and Down then moves the one at 23:30. It also happens with the example's own hours in a
     window 390 pixels wide. Undo brings the point back.
4. **A booking's tooltip has its times backward if the name is Arabic or Hebrew.** This is minor, since
   the bar and the list are right.
   - Input: book `مريم` for 22:00–06:00, and rest the pointer on her bar.
   - Right: "22:00–06:00", as the bar says just above it.
   - Seen: the tooltip, which is otherwise in English, begins "06:00–22:00".

### For the owner to decide

I saw each of these. They look deliberate or are known gaps, but could hurt someone.

- **Fit can erase a peak, depending on the opening hour.** On the blank night, take counts of 4, 30, 30
  and 4 calls for the hours from 22:00. They fit to a flat 17 an hour, with a need of 7. Open at 21:00,
  and the same counts fit to a peak of 30, with a need of 11.
- **Fit puts all of a long count into the two hours at its middle.** `22:00, 30, 18` and `23:00, 30, 18`
  fit to 30 an hour and a need of 11. Add `20:00-02:00, 90, 18`, which agrees with them, and they fit
  to 18.8 all night and a need of 8.
- **The example's call lengths stay, and its notice goes.** In the example, add counts with no minutes,
  and press Fit. Her needs then rest on the made-up 12 to 24 minutes, and nothing says so.
- **A spreadsheet's empty row is refused,** though the dialog says "Gaps are fine". One line such as
  `23:00,,` blocks all the counts until it's deleted. `10:30 PM` is refused too if its space is the
  narrow no-break one, with a message that it isn't on the half hour.
- **Some gestures do nothing.** A mouse's drag on a curve is ignored if it ends an entry in a field,
  which README.md only says of a touch. The keys don't reach a point that a drag has just added. A
  bar's tooltip covers the bar below, and takes the first click or drag that's meant for it.
- **With high contrast (forced colors), the counts' dots and the No changeovers shade aren't drawn.**
  The page still says "The dots are your counts."
- **Clearing the site's data empties an open tab at once,** with nothing to undo, so the plan that was
  on the screen can't be saved as a file.
