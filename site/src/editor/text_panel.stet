// The report's sections, and the planner's paragraphs in them.
import icons { Icon }
import extra/sortable { Move }
import ../desk
import ../navigation
import ../rules/writing { Section }
import ./name_field { NameField }
import ./outline { Outline }
import ./paragraph_editor { ParagraphEditor }

pub view TextPanel() {
  live sections = desk.report.writing.sections.filter(it => it.kind != :findings)
  live lists = @sections.map(section => desk.report.writing.at(:section(section.id)))
  live board = sortable.board(
    @lists,
    it => it.id,
    it => desk.report.writing.label(it),
    on.move: move_paragraph(value),
  )

  fn move_paragraph(move: Move<Int>) {
    section = @sections[move.to.list].id
    desk.rewrite(writing => {
      move.apply(edit writing.paragraphs, it => it.id)
      if edit writing.paragraphs.first_where(it => it.id == move.id) is some(moved) {
        moved.place = :section(section)
      }
    })
  }

  <p class="hint">
    "Type "
    <kbd>"@"</kbd>
    " to cite a figure, and it will follow every revision. Click a paragraph in the report to edit it. "
    "A section marked Auto writes its own clauses, and yours follow them."
  </p>
  for at, section in @sections {
    <section class="group">
      <Heading section={section}/>
      <sortable.Column
        class="paragraphs"
        board={@board}
        index={at}
        label={section.title}
        by_handle_only={true}
      >
        view row(paragraph) { <ParagraphEditor paragraph={paragraph}/> }
      </sortable.Column>
    </section>
  }
  <section class="group">
    <button on.click={add_section()}><Icon name={icons.plus}/>"Add section"</button>
    <Outline/>
  </section>
}

fn add_section() {
  var id = 0
  desk.rewrite(it => id = it.add_section())
  Window.focus("section-{id}")
}

view Heading(section: Section) {
  <header>
    <NameField
      id="section-{section.id}"
      aria-label="Title of {section.title}"
      current={section.title}
      on.rename={desk.rewrite(it => it.rename_section(section.id, value))}
    />
    <button
      class="ghost small"
      aria-label="Add a paragraph to {section.title}"
      on.click={navigation.focus(desk.add_paragraph(:section(section.id)))}
    >
      <Icon name={icons.plus}/>"Paragraph"
    </button>
    if section.kind == :prose {
      <button
        class="ghost icon small"
        aria-label="Delete {section.title}"
        on.click={desk.rewrite(it => it.remove_section(section.id))}
      >
        <Icon name={icons.trash_2}/>
      </button>
    } else {
      <span class="badge">"Auto"</span>
    }
  </header>
}
