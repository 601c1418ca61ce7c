// Where a club edits its rules of order.
import fields
import extra/data_table
import ../desk
import ../rules/bylaws { Bylaws, MotionRule, Preset }
import ../rules/question { Kind }
import ../rules/vote { Threshold }

pub view Rulebook(bylaws: Bylaws) {
  <section class="paper stack rulebook">
    <h2>"Rules of order"</h2>
    <p class="muted">
      "The keypad follows a change at once. What’s already recorded stays as it was."
    </p>
    <div class="presets" role="group" aria-label="Starting points">
      for preset in Preset.all {
        <button
          class="plain"
          aria-label={preset.label}
          aria-pressed={preset.motions() == bylaws.motions}
          on.click={desk.set_bylaws(Bylaws { ..bylaws, motions: preset.motions() })}
        >
          <strong>{preset.label}</strong>
          <small class="muted">{preset.summary}</small>
        </button>
      }
    </div>
    <MotionRules bylaws={bylaws}/>
    <label>
      <input
        type="checkbox"
        role="switch"
        checked={bylaws.may_withdraw_after_second}
        on.change={desk.set_bylaws(Bylaws { ..bylaws, may_withdraw_after_second: checked })}
      />
      "A motion can be withdrawn after it’s seconded"
    </label>
    <label class="quorum">
      "Quorum"
      <input
        aria-label="Quorum"
        inputmode="numeric"
        value={bylaws.quorum}
        on.change={desk.set_bylaws(Bylaws { ..bylaws, quorum: value })}
      />
      <small>
        "With fewer members present, no business can be done. Leave it at 0 if you don’t take attendance."
      </small>
    </label>
  </section>
}

pub data RuleRow { kind: Kind, title: Text }
pub RuleRow is fields.Fields

view MotionRules(bylaws: Bylaws) {
  live rows = Kind.all.map(kind => RuleRow { kind, title: kind.title })
  live columns = [
    data_table.column("title", "Question", sortable: false),
    data_table.column("allowed", "Allowed", has_data: false),
    data_table.column("second", "Needs a second", has_data: false),
    data_table.column("amendable", "Can be amended", has_data: false),
    data_table.column("threshold", "Vote to carry", has_data: false),
  ]
  live table = data_table.table(@rows, row => row.title, @columns)

  <data_table.Table table={@table} label="Rules for each question">
    view cell(row, field) {
      <RuleCell kind={row.kind} rule={bylaws.rule(row.kind)} field={field}/>
    }
  </data_table.Table>
}

view RuleCell(kind: Kind, rule: MotionRule, field: Str) {
  fn save(changed: MotionRule) { desk.set_rule(kind, changed) }

  match field {
    "title" => <strong>{kind.title}</strong>
    "allowed" if kind == :main => <span class="muted">"Always"</span>
    "allowed" => <Switch
      label="{kind.title} is allowed"
      is_on={rule.is_allowed}
      on.flip={save(MotionRule { ..rule, is_allowed: value })}
    />
    _ if not rule.is_allowed => <span class="muted">"—"</span>
    "second" => <Switch
      label="{kind.title} needs a second"
      is_on={rule.needs_second}
      on.flip={save(MotionRule { ..rule, needs_second: value })}
    />
    "amendable" if not kind.has_words => <span class="muted">"Never"</span>
    "amendable" => <Switch
      label="{kind.title} can be amended"
      is_on={rule.is_amendable}
      on.flip={save(MotionRule { ..rule, is_amendable: value })}
    />
    else => <select
      aria-label="{kind.title} is carried by"
      value={rule.threshold}
      on.change={save(MotionRule { ..rule, threshold: value })}
    >
      for threshold in Threshold.all {
        <option value={threshold.name}>{threshold.label}</option>
      }
    </select>
  }
}

view Switch(label: Str, is_on: Bool, on.flip: Bool) {
  <input
    type="checkbox"
    role="switch"
    aria-label={label}
    checked={is_on}
    on.change={on.flip(checked)}
  />
}
