import ./samples

expect samples.all().all(report => read_file(write_file(report)) == report)

test "a file that breaks the editor's rules is refused" {
  (part, forged) = each(
    (`"is_final":false`, `"is_final":true`),
    (`"handle":"lofts"`, `"handle":"rear"`),
    (`"handle":"lofts"`, `"handle":"workshop"`),
    (`"kind":"compliance"`, `"kind":"prose"`),
    (`"id":19`, `"id":18`),
    (`"hardship"`, `"minimum"`),
    (`"in_force":0`, `"in_force":1`),
  )
  expect read_file(write_file(samples.tannery_row()).replace(part, forged)) is none
}
