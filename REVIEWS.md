# Reviews

The five bugs in these two reviews have been mended. The gaps that they leave to the owner stay as they are.

## 2027-01-08, at 4a3f071

I drove the built page in Chromium with real keys and clicks. I tried 38 odd ways to type a length, the
arrow keys, Undo, double clicks, citing, dragging, two tabs, a phone's width, the print layout, old and
cut-off case files, damaged storage, a 10,000 ft lot and 200 saved cases. On 200 random lots with mixed
inches and hundredths, the page's table matched a separate model in every figure and verdict.

Each input starts from 14 Quince Lane as supplied, unless it says otherwise.

### Bugs, worst first

**1. After an arrow key, an entry is lost without a word, and the field disagrees with the report.**
- Input: in Addition depth, type `24` and press ↑ before Enter, which gives 25. Without leaving the field,
  type `31.5`, the figure that it began with. Press Enter, and click another field.
- Right: the depth is 31.5, and the rear setback is 6.5 ft short and needs its variance. The hint says
  "Enter applies it", and a length has to mean the same however it's typed: `31'6"` in place of `31.5` works.
- Seen: the field goes on showing 31.5, but the table has "25 ft | — | Complies" and the drawing has
  24 ft × 25 ft. There's no message, and a reload shows 25.
- The same follows the ticket's case 8 (`25'6"`, ↑, `31.5`), and happens in Max coverage (`34`, ↑, `30`
  leaves the limit at 35%). In Garage height, `15`, ↓, `13`, Enter and Mark final give a final report that
  says 14 ft, beside a field that says 13.

**2. The compliance table stops at 25 rows, and drops variances without a word.**
- Input: a new case, zoned R-2 Orchard, with a lot 25 wide and 55 deep, and these, each 10 ft high:

  | Name | Kind | Status | Width | Depth | From left | From front |
  |-|-|-|-|-|-|-|
  | House | Principal | Existing | 18 | 20 | 3 | 8 |
  | Addition | Principal | New | 18 | 6 | 3 | 28 |
  | Garage | Accessory | Existing | 14 | 12 | 2 | 40 |
  | Shed | Accessory | New | 6 | 8 | 17 | 42 |
  | Porch | Porch | Existing | 18 | 5 | 3 | 3 |
  | Steps | Porch | New | 4 | 2 | 10 | 1 |
  | Deck | Porch | New | 18 | 4 | 3 | 34 |

- Right: 26 rows, the last for Lot coverage. SPEC.md has text and table always agree, and README.md gives
  each variance a row.
- Seen: the table ends at Porch height, on screen and in the print layout, with no way to see more. Clause
  1.13 still asks for "Lot coverage: to allow 62.11%", and its findings are there. Delete Steps, and the
  coverage row appears. A more crowded lot lost the Porch rear and height variances too. It takes ten
  standards with two rows each, so it will be rare.

**3. Reopen can mark a changed report final.**
- Input: press Mark final. Type `14` in Garage height and, without Enter, click Reopen.
- Right: a draft. She asked for one, and README.md says that any change makes one.
- Seen: the garage is 14 ft high and the report is stamped Final, while the message says "The report has
  changed, so it's a draft again."

### Gaps for the owner to decide

- **Some typed-out measurements go stale unflagged.** Write "The addition is 378" deep." and apply plans B.
  The paragraph isn't flagged, though the addition is now 27 ft. The fields take inches now, so she may well
  write them. It's the same for `31ft6in`, `(31.5) feet`, `31.5± feet` and `756 square ft`. The Project line
  isn't watched either: "A 31.5 ft addition" heads a final report on plans B.
- **The offer to cite can garble feet and inches.** For `25'-3"` in a paragraph, it offers @rear.limit, which
  is 25 ft. Taking it prints `25 ft-3"`, with no flag.
- **A correction to the lot, or a forgotten building, doesn't reach later plans.** In plans A, set the lot's
  depth to 105 and add an Existing Accessory pool house, 12 × 20. Apply plans B. The lot is 110 ft deep again,
  the pool house is gone, and coverage complies at 29.47%. The record of revisions shows both as changes in
  plans B, but no survey flag asks about either. Nor does one ask when Garage is deleted from plans B.
- **A smaller lot in later plans makes a new breach look old.** Make a new revision of plans C, with the lot
  56 wide. The garage, which complied, is now 1 ft from the right line and "Existing, not worsened".
- **New work can be relabeled as Existing.** In plans B, make Addition Existing and reread the flags. The
  report goes final with "The project needs no variance." README.md has this as decided already.
- **Coverage findings don't watch where the new work is.** Set Addition from left to 12. The rear setback's
  findings are flagged, and those for coverage aren't, though they may argue from its place.
- **Ctrl+Z inside a field is the browser's, and not the page's Undo.** After `25'3"` and Enter, or after ↑, it
  does nothing. After `25` and Enter, it puts 31.5 in the field while the report keeps 25 until she leaves it.

## 2027-01-08, second review, at fb206b3

The code is as it was for the review above, so its three bugs stand and aren't repeated here. I drove the
released page in Chromium, and looked where that review didn't: the drawing as it's seen, real PDFs on Letter
and A4, switching tabs in the middle of an entry, the hearing date, the `@` list, composed and right-to-left
text, moving paragraphs by keyboard, full storage, a killed browser, the Back button, and a case file that's
opened twice or resaved with a byte-order mark. 2,100 random actions gave no error, and the report was the
same after each of 60 reloads among them. With 64 structures, 30 sets of plans and a 10 KB paragraph, a key
takes about 0.3 s. I didn't try a real phone or another browser.

Each input starts from 14 Quince Lane as supplied, unless it says otherwise.

### Bugs, worst first

**1. A look at another tab in the middle of an entry turns 25'3" into 21'1", and a variance disappears.**
- Input: in Addition depth, type `25'` over the old figure. Switch to another browser tab, as she would to
  read the inches off the plans, and switch back. The caret is still in the field. Type `3"` and press Enter.
- Right: 25.25 ft, with the rear setback 0.25 ft short and needing its variance. Those are the keys of the
  ticket's case 1, and the hint says "Enter applies it".
- Seen: on her return the field has `25`, without its foot mark, so the entry becomes `253"`. The field then
  shows `21'1"`, and the table has "28.917 ft | — | Complies". There's no message, so she has to notice the
  figure herself.
- The same happens with `25 ft ` and then `3 in`. With `25.` and then `25`, the depth is 2,525 ft.

**2. A small structure's number hides the structure and all of its hatching.**
- Input: a new case, zoned R-1 Village, with a lot 200 wide and 300 deep. Add a New Accessory shed, 8 wide,
  10 deep and 9 high, 1 from the left and 200 from the front.
- Right: the plan shows the shed, with the 2 ft that's in the side yard hatched. SPEC.md has a drawing "that
  hatches anything crossing a setback", and clause 2.1 tells the board so.
- Seen: the table has "2 ft short | Variance needed", but the plan has no shed and no hatching, only a white
  circle with a 1 in it and the label "1 ft". The PDF is the same, and zooming in enlarges the circle too.
- A second shed, 8 × 10 and 2 ft from the line, isn't the nearest and so has no label. Nothing on the plan
  then shows that it's in breach.
- It doesn't take a large lot. On 220 Orchard Road, a New Accessory shed of 6 × 6, 2 from the left and 100
  from the front, is wholly in the side yard, and only its four corners show.

### Gaps for the owner to decide

- **Failed saves are announced only once.** With the browser's storage full, typing brings "Your changes
  couldn't be saved on this device." After Dismiss, I typed for over a minute more with no other warning,
  and a reload lost all of it.
- **The recommendation isn't flagged when a variance grows.** Set Addition depth to 49, so that the rear
  setback sought goes from 18.5 ft to 1 ft. The findings are flagged, but "Staff recommends that the board
  grant relief from the rear setback and lot coverage standards" isn't, since it cites only their names.
- **Arrow keys in plans A can erase a figure in plans B.** In plans B, set Garage height to 14, and leave its
  survey flag unanswered. In plans A, press ↑ ↑ ↓ ↓ in Garage height, which ends at 13 as it began. Plans B
  now has 13 too. Each step keeps README.md's rule for carrying a survey's edit forward.
- **Two dimensions can share one line.** Add a New Porch, 12 wide, 8 deep and 3 high, 20 from the left and
  91.5 from the front. The rear has "18.5 ft" and "10.5 ft" one above the other, both red and on the same
  line, and nothing says which belongs to which wall.
- **Changing a reference's structure from the list garbles it.** In `It is @addition.height high.`, erase
  `addition`, type `gar` and press Enter. The report prints "It is 13 ft. height high.", which is the garage's
  width, with no flag.
- **A date that doesn't exist leaves another in its place.** Type 04/31/2027 as Hearing, and click Mark final.
  A message says that the date is invalid, but the report goes final with April 3, 2027.
- **Only looking at a case in a second tab ends Undo in the first.** Delete a case, and then pick another from
  the menu in a second tab. Undo is disabled, so the deleted case can't be brought back.
