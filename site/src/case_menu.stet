import icons { Icon }
import widgets/menus
import ./desk
import ./navigation
import ./rules/samples

fn start_case() {
  desk.change(it => it.add_blank())
  navigation.show(:case)
}

pub view CaseMenu() {
  <menus.Menu class="case-menu" aria-label="Cases">
    view label() {
      <span>{desk.report.details.title()}</span><Icon name={icons.chevron_down}/>
    }
    for at, report in desk.cases.reports key at {
      <menus.RadioItem checked={at == desk.cases.open} on.click={desk.open_case(at)}>
        {report.details.title()}
      </menus.RadioItem>
    }
    <hr/>
    <menus.MenuItem on.click={start_case()}>"New case"</menus.MenuItem>
    <menus.Submenu>
      view label() { "Fresh copy of a sample" }
      for at, sample in samples.all() key at {
        <menus.MenuItem on.click={desk.change(it => it.add(sample.saved()))}>
          "Copy {sample.details.title()}"
        </menus.MenuItem>
      }
    </menus.Submenu>
  </menus.Menu>
}
