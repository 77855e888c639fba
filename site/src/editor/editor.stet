import widgets/tabs
import ../desk
import ../navigation { Panel }
import ./case_panel { CasePanel }
import ./code_panel { CodePanel }
import ./findings_panel { FindingsPanel }
import ./plan_sets { PlanSets }
import ./plans_panel { PlansPanel }
import ./review_panel { ReviewPanel }
import ./text_panel { TextPanel }

pub view Editor() {
  <PlanSets/>
  <tabs.Tabs
    id="panels"
    class="panel-tabs"
    aria-label="Editor"
    items={Panel.all}
    selected={navigation.panel}
    on.select={navigation.show(value)}
  >
    view label(panel) {
      {panel.label}
      if panel == :review and desk.left_to_do > 0 {
        " "<span class="badge warning">"{desk.left_to_do}"</span>
      }
    }
  </tabs.Tabs>

  // The keys drop a half-made entry once its field would stand for another case or other plans.
  <tabs.Panel
    id="panels"
    class="panel"
    key={(navigation.panel, desk.cases.open, desk.cases.reports.size)}
  >
    match navigation.panel {
      :case => <CasePanel/>
      :plans => <PlansPanel key={desk.report.facts.in_force}/>
      :code => <CodePanel/>
      :text => <TextPanel/>
      :findings => <FindingsPanel/>
      :review => <ReviewPanel/>
    }
  </tabs.Panel>
}
