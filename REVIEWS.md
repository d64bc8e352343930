# Reviews

## 2027-01-09, at e129a69

I drove the built page in Chromium. I opened about 230 generated plans, with bookings and No
changeovers, and made about 5,800 random changes to them by pointer, keys, file and Undo. After each,
I compared the needs, shares, waits, shifts, totals, absences and table with a separate Erlang C and a
check that no cheaper shifts exist. They all agreed, as did the shifts and figures of the ticket's
first four cases. I also tried odd counts, files, names and numbers, two tabs, Undo behind each dialog,
full storage, the exports, printing, a phone's screen and the largest plan, which opens in under a
second.

### Bugs

1. **A counts file that can't be read is left out with no warning, if a good one follows it.**
   - Input: press Start your own night, Add counts and Add from a file, and choose both of these at
     once, in this order. Then press Use these counts, and Fit under Calls per hour.

         printf 'Time,Calls,Minutes\r\n22:00\x9623:00,30,18\r\n' > mon.csv   # An en dash in Windows-1252
         printf '22:00-23:00,10,18\r\n' > tue.csv

   - Right: the dialog reads mon.csv or says that it couldn't, as it does when that file is chosen
     alone or last. Otherwise she plans without a night's counts, and isn't told. With mon.csv in
     UTF-8, Fit gives 20 calls an hour and a need of 8.
   - Seen: the dialog has Tuesday's line, says "1 count." and shows no warning. Fit gives 10 calls an
     hour and a need of 5. A first file of over 200,000 bytes is dropped in the same way.
2. **A Turkish name in capitals is counted as a second person.**
   - Input: in the example, book `Aydın` and then `AYDIN`, both for 20:00–00:00, and turn on Booked only.
   - Right: the second is refused, and 20:00 has 1 on duty and is 3 short. README.md says that names
     which differ only in case are one person, whose bookings can't overlap.
   - Seen: both are accepted, and 20:00 has 2 on duty and is 2 short. `Işık` and `IŞIK` do the same,
     as do `İpek` and `ipek`.
3. **A counts file whose lines end in a bare carriage return is refused for a fault that it doesn't
   have.** This is minor, since nothing is lost.
   - Input: add the file from `printf '22:00,14,18\r23:00,9,20\r'`.
   - Right: "2 counts.", since the dialog shows two good lines, and accepts them once a space is typed.
   - Seen: under those lines it says "Line 1: Give a time, the number of calls, and their minutes if
     you know them.", and Use these counts is off.

### For the owner to decide

I saw each of these. They look deliberate or are known gaps, but could hurt someone.

- **One count at half past doubles the hourly ones.** On the blank night, `22:00, 14` and `23:00, 14`
  fit to 14 calls an hour and a need of 6. Add `03:30, 1`, and they fit to 28 and a need of 10. The
  dialog's list and its sample change to "a half hour", but nothing else warns her. Adding a
  half-hourly file to an hourly one does the same.
- **Headings are skipped unread.** Under `Time,Minutes,Calls`, the line `22:00,18,30` becomes 18 calls
  of 30 minutes. `midnight, twelve` is taken for headings, and dropped with no warning.
- **Names that look the same can be two people.** `Ann Lee` can be booked again at the same time with
  two spaces, a no-break space or an invisible character in it, and then counts twice.
- **A pinch on a curve's chart redraws the curve and saves it,** where on the staircase it zooms. On
  the example at a phone's width, one pinch cut the need at 23:30 from 8 to 6. Undo brings it back.
- **No changeovers can leave no shifts at all,** which is README.md's open question. It only takes
  turning it on in the example and closing at 05:00. With bookings, Copy the shifts then gives those
  alone, and neither it nor the CSV says that they're only the booked people.
- **An open counts dialog keeps what another tab corrects, and repeats what it restores.** If the other
  tab changes `22:00, 14` to `22:00, 4`, the dialog has both. If it starts over and presses Undo, the
  dialog has every count twice. It does say that it added counts from another tab.
- **Undo stops after 200 steps,** which README.md doesn't say, and each press of an arrow key is one.
  After Replace and 200 nudges of a point, the replaced plan can't be had back.
- **The spare is on top of the need, and not the minimum.** With a minimum of 2 and a spare, one
  absence leaves someone alone at 07:00 in the example, under "Every half hour still meets the target."
