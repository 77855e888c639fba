import ./samples

expect samples.all().all(report => read_file(write_file(report)) == report.saved())

test "a file that breaks the editor's rules is refused" {
  (part, forged) = each(
    (`"handle":"lofts"`, `"handle":"rear"`),
    (`"handle":"lofts"`, `"handle":"workshop"`),
    (`"kind":"compliance"`, `"kind":"prose"`),
    (`"id":49`, `"id":18`),
    (`"hardship"`, `"minimum"`),
    (`"in_force":0`, `"in_force":1`),
  )
  expect read_file(write_file(samples.tannery_row()).replace(part, forged)) is none
}

test "a file that says it's final and isn't ready opens as a draft" {
  text = write_file(samples.tannery_row()).replace(`"is_final":false`, `"is_final":true`)
  expect read_file(text)?.is_final == true and read_file(text)?.open() == samples.tannery_row()
}

test "a file is refused if it has a paragraph that would be neither printed nor editable" {
  sample = samples.tannery_row()
  for section in sample.writing.sections {
    var writing = copy sample.writing
    _ = writing.add(:section(section.id))
    file = write_file(Report(sample.details, sample.facts, writing))
    expect (read_file(file) is none) == (section.kind == :findings)
  }
}

test "a file is refused if it leaves no id for the next paragraph or section" {
  text = write_file(samples.tannery_row())
  (id, next) = each((`"id":49`, `,"place"`), (`"id":7`, `,"title"`))
  expect read_file(text.replace("{id}{next}", "\"id\":{Int.max_value()}{next}")) is none
}
