# Reviews

## 2027-01-08, at 4a3f071

I drove the built page in Chromium with real keys and clicks. I tried 38 odd ways to type a length, the
arrow keys, Undo, double clicks, citing, dragging, two tabs, a phone's width, the print layout, old and
cut-off case files, damaged storage, a 10,000 ft lot and 200 saved cases. On 200 random lots with mixed
inches and hundredths, the page's table matched a separate model in every figure and verdict.

Each input starts from 14 Quince Lane as supplied, unless it says otherwise.

### Bugs, worst first

**1. After an arrow key, an entry is lost without a word, and the field disagrees with the report.**
- Input: in Addition depth, type `24` and press ↑ before Enter, which gives 25. Without leaving the field,
  type `31.5`, the figure that it began with. Press Enter, and click another field.
- Right: the depth is 31.5, and the rear setback is 6.5 ft short and needs its variance. The hint says
  "Enter applies it", and a length has to mean the same however it's typed: `31'6"` in place of `31.5` works.
- Seen: the field goes on showing 31.5, but the table has "25 ft | — | Complies" and the drawing has
  24 ft × 25 ft. There's no message, and a reload shows 25.
- The same follows the ticket's case 8 (`25'6"`, ↑, `31.5`), and happens in Max coverage (`34`, ↑, `30`
  leaves the limit at 35%). In Garage height, `15`, ↓, `13`, Enter and Mark final give a final report that
  says 14 ft, beside a field that says 13.

**2. The compliance table stops at 25 rows, and drops variances without a word.**
- Input: a new case, zoned R-2 Orchard, with a lot 25 wide and 55 deep, and these, each 10 ft high:

  | Name | Kind | Status | Width | Depth | From left | From front |
  |-|-|-|-|-|-|-|
  | House | Principal | Existing | 18 | 20 | 3 | 8 |
  | Addition | Principal | New | 18 | 6 | 3 | 28 |
  | Garage | Accessory | Existing | 14 | 12 | 2 | 40 |
  | Shed | Accessory | New | 6 | 8 | 17 | 42 |
  | Porch | Porch | Existing | 18 | 5 | 3 | 3 |
  | Steps | Porch | New | 4 | 2 | 10 | 1 |
  | Deck | Porch | New | 18 | 4 | 3 | 34 |

- Right: 26 rows, the last for Lot coverage. SPEC.md has text and table always agree, and README.md gives
  each variance a row.
- Seen: the table ends at Porch height, on screen and in the print layout, with no way to see more. Clause
  1.13 still asks for "Lot coverage: to allow 62.11%", and its findings are there. Delete Steps, and the
  coverage row appears. A more crowded lot lost the Porch rear and height variances too. It takes ten
  standards with two rows each, so it will be rare.

**3. Reopen can mark a changed report final.**
- Input: press Mark final. Type `14` in Garage height and, without Enter, click Reopen.
- Right: a draft. She asked for one, and README.md says that any change makes one.
- Seen: the garage is 14 ft high and the report is stamped Final, while the message says "The report has
  changed, so it's a draft again."

### Gaps for the owner to decide

- **Some typed-out measurements go stale unflagged.** Write "The addition is 378" deep." and apply plans B.
  The paragraph isn't flagged, though the addition is now 27 ft. The fields take inches now, so she may well
  write them. It's the same for `31ft6in`, `(31.5) feet`, `31.5± feet` and `756 square ft`. The Project line
  isn't watched either: "A 31.5 ft addition" heads a final report on plans B.
- **The offer to cite can garble feet and inches.** For `25'-3"` in a paragraph, it offers @rear.limit, which
  is 25 ft. Taking it prints `25 ft-3"`, with no flag.
- **A correction to the lot, or a forgotten building, doesn't reach later plans.** In plans A, set the lot's
  depth to 105 and add an Existing Accessory pool house, 12 × 20. Apply plans B. The lot is 110 ft deep again,
  the pool house is gone, and coverage complies at 29.47%. The record of revisions shows both as changes in
  plans B, but no survey flag asks about either. Nor does one ask when Garage is deleted from plans B.
- **A smaller lot in later plans makes a new breach look old.** Make a new revision of plans C, with the lot
  56 wide. The garage, which complied, is now 1 ft from the right line and "Existing, not worsened".
- **New work can be relabeled as Existing.** In plans B, make Addition Existing and reread the flags. The
  report goes final with "The project needs no variance." README.md has this as decided already.
- **Coverage findings don't watch where the new work is.** Set Addition from left to 12. The rear setback's
  findings are flagged, and those for coverage aren't, though they may argue from its place.
- **Ctrl+Z inside a field is the browser's, and not the page's Undo.** After `25'3"` and Enter, or after ↑, it
  does nothing. After `25` and Enter, it puts 31.5 in the field while the report keeps 25 until she leaves it.
