// A paragraph remembers the value of each figure that it relied on when it was written. It's
// flagged for as long as any of them differs, so no kind of revision can forget to raise a flag.
import json { Json }
import unicode
import ./code { Criterion, Kind, Standard }
import ./figures { Figures, Value }
import ./plans { Status }
import ./prose
import ./snapshot { Snapshot }

pub type Place = section(Int) | finding(Standard, Criterion) | condition(Standard)

// `value` is none if there was no such figure. `status` and `kind` are those of the structure that
// it measures.
pub data Reading is Json { name: Text, value: Value?, status: Status? = none, kind: Kind? = none }

// It has `snapshots` if it was read with a measurement typed out in it.
pub data Paragraph is Json {
  key id: Int,
  place: Place,
  text: Text = "",
  readings: List<Reading> = [],
  snapshots: List<Snapshot> = [],
}

pub fn Place.standard(self) -> Standard? {
  match self {
    :section(_) => none
    :finding(standard, _) | :condition(standard) => standard
  }
}

pub fn Place.heading(self) -> Text {
  match self {
    :section(_) => ""
    :finding(_, criterion) => "{criterion.title} ({criterion.clause})"
    :condition(_) => "Condition of approval"
  }
}

fn value_of(name: Str, now: Figures) -> Value? { now.get(name)?.value }

fn status_of(name: Str, now: Figures) -> Status? { now.get(name)?.owner?.status }

fn kind_of(name: Str, now: Figures) -> Kind? { now.get(name)?.owner?.kind }

fn Reading.new(name: Str, now: Figures) -> Reading {
  Reading {
    name,
    value: value_of(name, now),
    status: status_of(name, now),
    kind: kind_of(name, now),
  }
}

// Fills in the status or the kind, if the reading was saved before those were recorded.
fn Reading.with_owner(self, now: Figures) -> Reading {
  claim (result.name, result.value) == (@name, @value)
  claim (@status is none or result.status == @status) and (@kind is none or result.kind == @kind)
  claim result.is_stale(now) == @is_stale(now)

  Reading {
    ..self,
    status: @status else status_of(@name, now),
    kind: @kind else kind_of(@name, now),
  }
}

fn Reading.is_stale(self, now: Figures) -> Bool {
  @value != value_of(@name, now)
    or (@status is not none and @status != status_of(@name, now))
    or (@kind is not none and @kind != kind_of(@name, now))
}

// A finding needs a letter or a digit, though another paragraph may be just a row of stars.
pub fn Paragraph.is_written(self) -> Bool {
  if @place is not :finding(_, _) { return not unicode.trim(@text).is_empty() }
  not unicode.trim_where(@text, c => not is_letter_or_digit(c)).is_empty()
}

// Unicode counts a few invisible fillers as letters.
fn is_letter_or_digit(c: Char) -> Bool {
  (unicode.is_letter(c) or unicode.is_digit(c)) and not unicode.is_default_ignorable(c)
}

pub fn Paragraph.has_typed_measurement(self) -> Bool {
  prose.parse(@text).any(it => it is :typed(_, _))
}

pub fn Paragraph.is_stale(self, now: Figures) -> Bool {
  @readings.any(it => it.is_stale(now)) or @snapshots.any(it => it.is_stale(now))
}

fn Paragraph.stale_readings(self, now: Figures) -> List<Reading> {
  @readings.filter(it => it.is_stale(now))
}

pub fn Paragraph.broken_references(self, now: Figures) -> List<Text> {
  prose.references(@text).filter(name => not now.has(name))
}

// Rereading clears a stale figure, but a broken reference has to be mended.
pub fn Paragraph.is_flagged(self, now: Figures) -> Bool {
  spec has_changed = any it in @readings {
    it.value != now.get(it.name)?.value
      or (it.status is some(status) and status != now.get(it.name)?.owner?.status)
      or (it.kind is some(kind) and kind != now.get(it.name)?.owner?.kind)
  }

  spec is_outdated = any it in @snapshots { it.is_stale(now) }
  claim result
    == (has_changed or is_outdated or any name in prose.references(@text) { not now.has(name) })

  @is_stale(now) or not @broken_references(now).is_empty()
}

// Returns the text with the figures that it had when it was last written or reread.
pub fn Paragraph.as_last_read(self) -> Text {
  pieces = prose.parse(@text).map(piece => {
    if piece == :at_sign { return "@" }
    :reference(name) = piece else return piece.source()
    @readings.last_where(it => it.name == name)?.value?.text else piece.source()
  })

  pieces.join("")
}

pub spec fn Paragraph.relies_on(self, name: Str, now: Figures) -> Bool {
  any reading in @readings {
    reading.name == name
      and reading.value == now.get(name)?.value
      and reading.status == now.get(name)?.owner?.status
      and reading.kind == now.get(name)?.owner?.kind
  }
}

pub spec fn Paragraph.watches_typed(self, now: Figures) -> Bool {
  if @has_typed_measurement() {
    any it in @snapshots { not it.is_stale(now) }
  }
}

// The paragraph holds today's value, status and kind of each figure that it cites, of every figure
// if a measurement is typed out in it, and once it's written, of each in `basis`.
pub spec fn Paragraph.watches(self, basis: [Text], now: Figures) -> Bool {
  cited = every name in prose.references(@text) { @relies_on(name, now) }
  cited
    and @watches_typed(now)
    and if @is_written() {
      every name in basis { @relies_on(name, now) }
    }
}

// `basis` names the figures that the paragraph rests on whether or not it cites them.
pub fn Paragraph.reread(edit self, basis: [Text], now: Figures) {
  claim identical(self, Paragraph { ..old self, readings: @readings, snapshots: @snapshots })
  claim not @is_stale(now)
  claim @watches(basis, now)

  var names = prose.references(@text)
  if @is_written() { names.extend(basis) }
  @readings = names.map(name => Reading(name, now))
  @snapshots = if @has_typed_measurement() { [Snapshot(now)] } else { [] }
}

// Typing never clears a flag, since fixing a comma isn't rereading.
pub fn Paragraph.write(edit self, text: Str, basis: [Text], now: Figures) {
  claim identical(self, Paragraph { ..old self, text, readings: @readings, snapshots: @snapshots })
  claim @is_stale(now) == old @is_stale(now)
  claim @watches(basis, now)

  stale = @stale_readings(now)
  outdated = @snapshots.filter(it => it.is_stale(now))
  @text = text
  @reread(basis, now)
  @readings = stale + @readings
  @snapshots = outdated + @snapshots
}

// Nothing differs but that more of today's figures are recorded, so no flag differs today.
pub spec fn Paragraph.only_watches_more(self, before: Paragraph, now: Figures) -> Bool {
  identical(self, Paragraph { ..before, readings: @readings, snapshots: @snapshots })
    and before.readings.size <= @readings.size
    and (every at, it in before.readings {
      @readings[at] == it or @readings[at] == it.with_owner(now)
    })
    and before.snapshots.is_prefix_of(@snapshots)
    and @is_stale(now) == before.is_stale(now)
}

// A paragraph may have been saved before kinds, statuses or snapshots, before sizes could cite, or
// before findings watched the new work (old_forms.stet). Today's figures stand in for what it
// lacks, though for `basis` only if it isn't stale.
pub fn Paragraph.catch_up(edit self, basis: [Text], now: Figures) {
  claim @only_watches_more(old self, now)
  claim @is_stale(now) or @watches(basis, now)

  @readings = @readings.map(it => it.with_owner(now))
  if @snapshots.is_empty() and @has_typed_measurement() { @snapshots.push(Snapshot(now)) }
  prove if @snapshots.first() is some(first) { first.is_stale(now) or @watches_typed(now) }

  var names = prose.references(@text)
  if @is_written() and not @is_stale(now) { names.extend(basis) }
  missing = names.filter(name => @readings.all(it => it.name != name))
  @readings.append(missing.map(name => Reading(name, now)))
}

pub proof fn a_revision_flags_what_relied_on_it(
  paragraph: Paragraph,
  name: Text,
  before: Figures,
  after: Figures,
) {
  require paragraph.relies_on(name, before)
  require before.get(name)?.value != after.get(name)?.value
    or (before.get(name)?.owner is some(cited) and cited.status != after.get(name)?.owner?.status)
    or (before.get(name)?.owner is some(cited) and cited.kind != after.get(name)?.owner?.kind)
  claim paragraph.is_flagged(after)
}

// It makes no difference which figure the measurement stood for, or whether the one that differs
// has changed, come or gone. `write` and `reread` each leave their paragraph watching.
pub proof fn no_typed_measurement_goes_stale_unflagged(
  paragraph: Paragraph,
  name: Text,
  before: Figures,
  after: Figures,
) {
  require paragraph.has_typed_measurement() and paragraph.watches([], before)
  require before.get(name)?.value != after.get(name)?.value
  claim paragraph.is_flagged(after)
}
