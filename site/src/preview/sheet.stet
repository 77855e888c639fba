// The report as the board will read it.
import locale
import ../navigation
import ../rules/document { Matter }
import ../rules/envelope { Site }
import ../rules/facts { letter }
import ../rules/figures { Figures }
import ../rules/paragraph { Paragraph }
import ../rules/report { Report }
import ./compliance_table { ComplianceTable }
import ./lot_drawing { LotDrawing }
import ./prose_view { Prose }

pub view Sheet(report: Report) {
  live site = report.facts.site()
  live now = figures.of(@site)

  <article class="sheet light" aria-label="Report">
    <TitleBlock report={report}/>
    for at, chapter in document.chapters(report) key at {
      <section>
        <h2><span class="chapter-number">"{at + 1}"</span>" "{chapter.title}</h2>
        for position, matter in chapter.clauses key position {
          <Clause number="{at + 1}.{position + 1}" matter={matter} site={@site} now={@now}/>
        }
      </section>
    }
  </article>
}

view TitleBlock(report: Report) {
  details = report.details
  hearing = details.hearing.map(day => locale.date(day, style: :long)) else ""

  <header>
    <p class="masthead">
      <span>"Town of Alder Ferry · Board of Appeals"</span><span>"Staff report"</span>
    </p>
    <div class="subject">
      <hgroup>
        <h1>{details.title()}</h1>
        <p>{details.project}</p>
      </hgroup>
      <p class="stamp" class.final={report.is_final}>
        if report.is_final { "Final" } else { "Draft" }
      </p>
    </div>
    <dl>
      <Entry term="Case" text={details.number}/>
      <Entry term="Applicant" text={details.applicant}/>
      <Entry term="Hearing" text={hearing}/>
      <Entry term="Plans" text={letter(report.facts.in_force)}/>
      <Entry term="District" text={report.facts.site().district.name}/>
      <Entry term="Prepared by" text={details.planner}/>
    </dl>
  </header>
}

view Entry(term: Str, text: Str) {
  <div>
    <dt>{term}</dt>
    <dd>
      if text.is_blank() { "—" } else { {text} }
    </dd>
  </div>
}

view Clause(number: Str, matter: Matter, site: Site, now: Figures) {
  <div class="clause">
    <span class="clause-number">{number}</span>
    match matter {
      :generated(text) => <p>{text}</p>
      :written(paragraph) => <Written paragraph={paragraph} now={now}/>
      :drawing => {
        <p>
          <b class="lead">"Lot drawing."</b>
          " Whatever crosses a setback or the height limit for its own kind is hatched."
        </p>
        <div id="drawing" class="exhibit"><LotDrawing site={site}/></div>
      }
      :compliance_table => {
        <p>
          <b class="lead">"Compliance table."</b>
          if site.has_uneven_inches() {
            " Lengths are judged exactly, and shown to the nearest thousandth of a foot."
            " Coverage is rounded up."
          } else {
            " Lengths are exact, and coverage is rounded up."
          }
        </p>
        <div class="exhibit"><ComplianceTable site={site}/></div>
      }
    }
  </div>
}

// The click is only a short cut to the paragraph's field, which the keyboard reaches directly.
view Written(paragraph: Paragraph, now: Figures) {
  <p
    id="clause-{paragraph.id}"
    class="written"
    role="presentation"
    class.flagged={paragraph.is_flagged(now)}
    class.followed={navigation.followed == paragraph.id}
    on.click={navigation.go_to(paragraph)}
  >
    if paragraph.place is not :section(_) { <b class="lead">"{paragraph.place.heading()}. "</b> }
    if paragraph.is_written() {
      <Prose text={paragraph.text} now={now}/>
    } else {
      <em class="gap">"Not yet written."</em>
    }
  </p>
}
