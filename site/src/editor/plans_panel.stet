// The measurements of the lot and its structures, in the plans that are in force.
import icons { Icon }
import ../desk
import ../rules/code { Kind }
import ../rules/envelope { measure }
import ../rules/plans { Status, Structure }
import ../rules/survey
import ../rules/units { hundredth }
import ./amount_field { AmountField }
import ./attached_flag { AttachedFlag }
import ./name_field { NameField }
import ./plan_sets { PlansNote }
import ./survey_flag { SurveyFlag }

pub view PlansPanel() {
  lot = desk.site.plans.lot

  <PlansNote/>
  <section class="group">
    <h2>"Lot"</h2>
    <div class="amounts">
      <AmountField
        owner="Lot"
        label="Width"
        least={hundredth}
        amount={lot.width}
        on.set={desk.revise(it => it.plans().lot.width = value)}
      />
      <AmountField
        owner="Lot"
        label="Depth"
        least={hundredth}
        amount={lot.depth}
        on.set={desk.revise(it => it.plans().lot.depth = value)}
      />
      <p class="hint">
        "Left and right are as seen from the street. Type a length as 18.5 or 18'-6\". "
        "Enter applies it, and ↑ ↓ move it by a foot."
      </p>
    </div>
  </section>
  <section class="group">
    <h2>"Structures"</h2>
    <p class="hint">
      "Enter an enlargement as a New structure, and leave what stands today as it was surveyed."
    </p>
    <p class="hint">
      for kind in Kind.all { <b>{kind.label}</b>" is {kind.meaning}. " }
      "Each kind has its own setbacks and height limit."
    </p>
    for at, structure in desk.site.plans.structures {
      <StructureCard at={at} structure={structure}/>
    }
    if desk.site.plans.structures.is_empty() {
      <p class="hint">"The lot is empty. Add what stands on it today, and then the new work."</p>
    }
    <NewStructure/>
  </section>
}

view StructureCard(at: Int, structure: Structure) {
  live name = structure.name

  fn change(make_change: fn(edit Structure)) {
    var entered = copy desk.site.plans.structures[at]
    make_change(edit entered)
    desk.revise(it => survey.enter(edit it, at, entered))
  }

  <div class="slip">
    <div class="slip-head">
      <span class="part-number">"{at + 1}"</span>
      <NameField
        aria-label="Name of structure {at + 1}"
        current={@name}
        on.rename={change(it => it.name = value)}
      />
      <button
        class="ghost icon small"
        aria-label="Delete {@name}"
        data-tip="Delete from these plans"
        on.click={desk.revise(it => _ = it.plans().structures.remove(at))}
      >
        <Icon name={icons.trash_2}/>
      </button>
    </div>
    <div class="choices">
      <select
        aria-label="{@name} kind"
        value={structure.kind}
        on.change={change(it => it.kind = value)}
      >
        for kind in Kind.all { <option value={kind.name}>{kind.label}</option> }
      </select>
      <select
        aria-label="{@name} status"
        value={structure.status}
        on.change={change(it => it.status = value)}
      >
        for status in Status.all { <option value={status.name}>{status.label}</option> }
      </select>
    </div>
    <div class="amounts">
      <AmountField
        owner={@name}
        label="Width"
        least={hundredth}
        amount={structure.width}
        on.set={change(it => it.width = value)}
      />
      <AmountField
        owner={@name}
        label="Depth"
        least={hundredth}
        amount={structure.depth}
        on.set={change(it => it.depth = value)}
      />
      <AmountField
        owner={@name}
        label="Height"
        least={hundredth}
        amount={structure.height}
        on.set={change(it => it.height = value)}
      />
      <AmountField
        owner={@name}
        label="From left"
        amount={structure.left}
        on.set={change(it => it.left = value)}
      />
      <AmountField
        owner={@name}
        label="From front"
        amount={structure.front}
        on.set={change(it => it.front = value)}
      />
    </div>
    if desk.departures.first_where(it => it.entered == structure) is some(departure) {
      <SurveyFlag departure={departure}/>
    }
    if desk.attachments.first_where(it => it.accessory == structure) is some(attachment) {
      <AttachedFlag attachment={attachment}/>
    }
    for side in structure.kind.setbacks() {
      if measure(structure, side, desk.site.plans.lot) is some(distance) and distance < 0 {
        <p class="problem">
          "This runs {side.show(-distance)} over the {side.measure.name} lot line. Check the measurements."
        </p>
      }
    }
  </div>
}

view NewStructure() {
  var name = ""

  fn add() {
    desk.revise(it => it.add_structure(@name.trim()))
    @name = ""
  }

  <form class="adder" on.submit={add()}>
    <input
      aria-label="Name of a new structure"
      placeholder="Porch, deck, upper story…"
      value={edit @name}
    />
    <button disabled={@name.is_blank()}><Icon name={icons.plus}/>"Add structure"</button>
  </form>
}
