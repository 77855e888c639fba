// One paragraph, with whatever needs attention in it.
import icons { Icon }
import ../desk
import ../rules/figures
import ../rules/paragraph { Paragraph }
import ../rules/prose
import ../rules/revision { Change }
import ./citing_field { CitingField }

pub view ParagraphEditor(paragraph: Paragraph) {
  live label = desk.report.writing.label(paragraph)

  <div class="paragraph" class.removable={paragraph.place is not :finding(_, _)}>
    <CitingField paragraph={paragraph} label={@label} placeholder={prompt(paragraph)}/>
    if paragraph.place is not :finding(_, _) {
      <button
        class="remove ghost icon small"
        aria-label="Delete {@label}"
        on.click={desk.rewrite(it => it.remove(paragraph.id))}
      >
        <Icon name={icons.x}/>
      </button>
    }
    <Flag paragraph={paragraph} label={@label}/>
    for at, piece in prose.parse(paragraph.text) key at {
      if piece is :typed(written, usual) {
        <TypedOut paragraph={paragraph} at={at} written={written} usual={usual}/>
      }
    }
  </div>
}

fn prompt(paragraph: Paragraph) -> Text {
  match paragraph.place {
    :section(_) => "Write here. Type @ to cite a figure."
    :finding(_, criterion) => criterion.question
    :condition(_) => "What must the applicant do? Type @ to cite a figure."
  }
}

// Says why the paragraph is flagged, if it is.
pub view Flag(paragraph: Paragraph, label: Str) {
  broken = paragraph.broken_references(desk.now)

  for at, name in broken key at {
    <p class="problem">
      "There's no figure @{name}. Mend it or take it out. For a plain @, type @@."
    </p>
  }
  if broken.is_empty() and paragraph.is_stale(desk.now) {
    <Changes paragraph={paragraph} label={label}/>
  }
}

view Changes(paragraph: Paragraph, label: Str) {
  live since_typed = revision.since_typed(paragraph, desk.now)

  <div class="flag">
    <div>
      <ChangeList changes={revision.since_read(paragraph, desk.now)}/>
      if not @since_typed.is_empty() {
        <p>
          "A measurement was typed out here, so any change in the figures may have left it wrong."
        </p>
        <details>
          <summary>"{@since_typed.size.with_noun("figure", "figures")} changed"</summary>
          <ChangeList changes={@since_typed}/>
        </details>
      }
    </div>
    <button
      class="small"
      aria-label="Mark reread: {label}"
      on.click={desk.rewrite(it => it.reread(paragraph.id, desk.site))}
    >
      <Icon name={icons.check}/>"Mark reread"
    </button>
  </div>
}

view ChangeList(changes: [Change]) {
  <ul>
    for change in changes {
      <li>
        "{change.label}: "
        if change.before == change.after {
          "still shown as {change.after}, but from changed measurements"
        } else {
          <del>{change.before}</del>" → "<b>{change.after}</b>
        }
      </li>
    }
  </ul>
}

// `at` is the measurement's position among the paragraph's pieces.
view TypedOut(paragraph: Paragraph, at: Int, written: Str, usual: Str) {
  <p class="hint typed-out">
    "“{written}” is typed out, so it won't follow a revision. "
    for figure in figures.reading_as(usual, desk.now) {
      <button
        class="link"
        data-tip={figure.label}
        on.click={desk.write(paragraph.id, prose.link(paragraph.text, at, figure.name))}
      >
        "Cite @{figure.name}"
      </button>
    }
  </p>
}
