// The districts of the code, and which of them the lot is in.
import icons { Icon }
import ../desk
import ../once_button { OnceButton }
import ../rules/code { District, Kind, Limits }
import ./amount_field { AmountField, percent }
import ./name_field { NameField }

pub view CodePanel() {
  <section class="group">
    <h2>"Districts"</h2>
    <p class="hint">
      "Pick the lot's district, or amend its limits. Each case has its own copy of the code, so this alters no other report."
    </p>
    // A deletion moves the districts up, so it mustn't leave a half-made entry where it was.
    districts = desk.report.facts.districts
    for at, district in districts key (at, districts.size) {
      <DistrictCard at={at} district={district}/>
    }
    <button on.click={desk.revise(it => it.add_district())}>
      <Icon name={icons.plus}/>"Add district"
    </button>
  </section>
}

view DistrictCard(at: Size, district: District) {
  live name = district.name
  live is_zoned = at == desk.report.facts.zoned

  fn change(make_change: fn(edit District)) {
    desk.revise(it => make_change(edit it.districts[at]))
  }

  <div class="slip" class.chosen={@is_zoned}>
    <div class="slip-head">
      <input
        type="radio"
        name="district"
        aria-label="Zone the lot {@name}"
        checked={@is_zoned}
        on.change={desk.revise(it => it.zoned = at)}
      />
      <NameField
        aria-label="Name of district {at + 1}"
        current={@name}
        on.rename={change(it => it.name = value)}
      />
      if @is_zoned {
        <span class="badge primary">"This lot"</span>
      } else {
        <OnceButton
          class="ghost icon small"
          aria-label="Delete {@name}"
          on.press={desk.revise(it => it.remove_district(at))}
        >
          <Icon name={icons.trash_2}/>
        </OnceButton>
      }
    </div>
    for kind in Kind.all {
      <KindLimits
        owner={if kind == :principal { @name } else { "{@name} {kind.name}" }}
        kind={kind}
        at={at}
        limits={district.limits(kind)}
      />
    }
    <h3>"Whole lot"</h3>
    <div class="amounts limits">
      <AmountField
        owner={@name}
        label="Max coverage"
        unit={percent}
        amount={district.coverage}
        on.set={change(it => it.coverage = value)}
      />
      <label class="choice">
        <input
          type="checkbox"
          aria-label="Porches count as coverage in {@name}"
          checked={district.counts_porches}
          on.change={change(it => it.counts_porches = checked)}
        />
        "Porches count as coverage"
      </label>
    </div>
  </div>
}

// `at` is the district's position.
view KindLimits(owner: Str, kind: Kind, at: Size, limits: Limits) {
  fn change(make_change: fn(edit Limits)) {
    desk.revise(it => make_change(edit it.districts[at].limits(kind)))
  }

  <h3>{kind.label}</h3>
  <div class="amounts limits">
    <AmountField
      owner={owner}
      label="Min front"
      amount={limits.front}
      on.set={change(it => it.front = value)}
    />
    <AmountField
      owner={owner}
      label="Min side"
      amount={limits.side}
      on.set={change(it => it.side = value)}
    />
    <AmountField
      owner={owner}
      label="Min rear"
      amount={limits.rear}
      on.set={change(it => it.rear = value)}
    />
    <AmountField
      owner={owner}
      label="Max height"
      amount={limits.height}
      on.set={change(it => it.height = value)}
    />
  </div>
}
