import widgets/tabs
import ../desk
import ../navigation { Panel }
import ./case_panel { CasePanel }
import ./code_panel { CodePanel }
import ./findings_panel { FindingsPanel }
import ./plan_sets { PlanSets }
import ./plans_panel { PlansPanel }
import ./review_panel { ReviewPanel }
import ./text_panel { TextPanel }

pub view Editor() {
  <PlanSets/>
  <tabs.Tabs
    id="panels"
    class="panel-tabs"
    aria-label="Editor"
    items={Panel.all}
    selected={navigation.panel}
    on.select={navigation.show(value)}
  >
    view label(panel) {
      {panel.label}
      if panel == :review and desk.left_to_do > 0 {
        " "<span class="badge warning">"{desk.left_to_do}"</span>
      }
    }
  </tabs.Tabs>
  <tabs.Panel id="panels" class="panel" key={navigation.panel}>
    match navigation.panel {
      :case => <CasePanel/>
      :plans => <PlansPanel/>
      :code => <CodePanel/>
      :text => <TextPanel/>
      :findings => <FindingsPanel/>
      :review => <ReviewPanel/>
    }
  </tabs.Panel>
}
