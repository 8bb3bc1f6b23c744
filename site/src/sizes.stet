// The gauge and the head sizes, with the hat that each one gets.
import fields
import icons { Icon }
import extra/data_table { column }
import widgets/toasts
import ./design { Design, max_size_name, max_sizes }
import ./figure { Figure }
import ./hat { Hat }
import ./sizing { Ease, Gauge, HeadSize, Inches, Length, PerInch }
import ./studio
import ./warnings { Warning }

pub view Sizes() {
  <div class="sizing">
    <Lineup/>
    <GaugeFields/>
    <SizeTable/>
    <div class="foot">
      <button
        class="small"
        disabled={studio.design.sizes.size >= max_sizes}
        on.click={studio.add_size()}
      >
        <Icon name={icons.plus}/>
        "Add a size"
      </button>
      <button
        class="small"
        disabled={studio.design.is_smallest_first()}
        on.click={studio.sort_sizes()}
      >
        <Icon name={icons.arrow_down_narrow_wide}/>
        "Sort smallest first"
      </button>
      <small class="muted">
        "These heads are only typical, so ask your hospital which sizes it needs."
      </small>
    </div>
  </div>
}

view Lineup() {
  if studio.fit is none {
    <p class="alert warning">
      "Round 1 of the chart has nothing to cast on, so there are no hats to measure."
    </p>
    return
  }

  <div class="lineup">
    for index, size in studio.design.sizes key index {
      fit = studio.design.fit(size) else continue
      <figure>
        <Hat design={studio.design} fit={fit} aria-label="The hat in size {size.name}"/>
        <figcaption>{size.name}</figcaption>
      </figure>
    }
  </div>
}

view GaugeFields() {
  live gauge = studio.design.gauge

  fn set_gauge(stitches: Inches, rounds: Inches) {
    if PerInch.of(stitches) is some(across) and PerInch.of(rounds) is some(up) {
      studio.change(Design { ..studio.design, gauge: Gauge { stitches: across, rounds: up } })
    } else {
      toasts.show("A gauge is from 2 to 20 per inch. If you counted over 4 inches, divide by 4.")
    }
  }

  fn set_ease(percent: Int) {
    if Ease.of(percent) is some(ease) {
      studio.change(Design { ..studio.design, ease })
    } else {
      toasts.show("The stretch is from 0 to 15 percent.")
    }
  }

  <div class="gauge">
    <label>
      "Stitches per inch"
      <Number
        label="Stitches per inch"
        number={@gauge.stitches}
        on.enter={set_gauge(value, @gauge.rounds)}
      />
      <small>"Across a swatch knitted in the round"</small>
    </label>
    <label>
      "Rounds per inch"
      <Number
        label="Rounds per inch"
        number={@gauge.rounds}
        on.enter={set_gauge(@gauge.stitches, value)}
      />
      <small>"Up the same swatch"</small>
    </label>
    <label>
      "Stretch to fit, in percent"
      <input
        aria-label="Stretch to fit, in percent"
        inputmode="numeric"
        value={Int(studio.design.ease)}
        on.change={set_ease(value)}
      />
      <small>"How much smaller than the head to aim"</small>
    </label>
  </div>
}

view Number(label: Str, number: Inches, on.enter: Inches) {
  <input
    aria-label={label}
    inputmode="decimal"
    value={Figure(number)}
    on.change={on.enter(value.rounded)}
  />
}

data SizeRow { index: Size }
SizeRow is fields.Fields

// The columns that she types in.
table Entry     | label: Str {
  size_name     | "Size"
  head          | "Head (in)"
  wanted_height | "Height (in)"
}

// The columns that show the hat that a size gets.
table Outcome   | label: Str {
  repeats       | "Repeats"
  circumference | "Hat around"
  body          | "Body worked"
  hat_height    | "Hat height"
  fit           | "Fit"
}

const columns: List<data_table.Column> = Entry.all.map(
  entry => column(entry.name, entry.label, has_data: false)
)
  + Outcome.all.map(outcome => column(outcome.name, outcome.label, has_data: false))
  + [data_table.actions_column("Remove", width: 48)]

view SizeTable() {
  live rows = List.filled_by(studio.design.sizes.size, index => SizeRow { index })
  live table = data_table.table(@rows, row => "{row.index}", columns)

  <data_table.Table table={@table} label="Sizes" cards={false}>
    view cell(row, field) {
      <span class="caption" aria-hidden="true">{@table.column_for(field)?.label else ""}</span>
      <SizeCell index={row.index} field={field}/>
    }
  </data_table.Table>
}

view SizeCell(index: Size, field: Str) {
  size = studio.design.sizes.get(index) else return

  if Entry.from_name(field) is some(entry) {
    // What's being typed is dropped if another size takes this row.
    <EntryField key={studio.project.size_id(index)} index={index} size={size} entry={entry}/>
  } else if Outcome.from_name(field) is some(outcome) {
    <OutcomeFigures size={size} outcome={outcome}/>
  } else if field == "actions" {
    <button
      class="ghost icon small"
      aria-label="Remove {size.name}"
      disabled={studio.design.sizes.size == 1}
      on.click={studio.remove_size(index)}
    >
      <Icon name={icons.x}/>
    </button>
  }
}

fn change_size(index: Size, make_change: fn(edit HeadSize)) {
  var sizes = studio.design.sizes
  make_change(edit sizes[index])
  studio.change(Design { ..studio.design, sizes })
}

view EntryField(index: Size, size: HeadSize, entry: Entry) {
  fn rename(name: Str) {
    if not name.is_blank() { change_size(index, it => it.name = name.trim()) }
  }

  fn measure(head: Inches, height: Inches) {
    if Length.of(head) is some(around) and Length.of(height) is some(up) {
      change_size(index, it => it = HeadSize { ..it, head: around, height: up })
    } else {
      toasts.show("A head or a height is from 1 to 30 inches.")
    }
  }

  match entry {
    :size_name => <input
      class="name"
      aria-label="Name of size {index + 1}"
      maxlength={max_size_name}
      value={size.name}
      on.change={rename(value)}
    />
    :head => <Number
      label="Head for {size.name}"
      number={size.head}
      on.enter={measure(value, size.height)}
    />
    :wanted_height => <Number
      label="Height for {size.name}"
      number={size.height}
      on.enter={measure(size.head, value)}
    />
  }
}

view OutcomeFigures(size: HeadSize, outcome: Outcome) {
  fit = studio.design.fit(size) else return

  <div class="outcome" data-field={outcome.name}>
    match outcome {
      :repeats => { "{fit.repeats.around} " <small>"{fit.stitches} sts"</small> }
      :circumference => <Measurement inches={fit.circumference}/>
      :body => {
        if studio.chart.has_body() { "{fit.repeats.up}× " } else { "No body " }
        <small>"{fit.rounds} rounds in all"</small>
      }
      :hat_height => <Measurement inches={fit.height}/>
      :fit => <Badges found={warnings.for_size(studio.design, size, fit)}/>
    }
  </div>
}

view Measurement(inches: Inches) {
  <b>"{inches} in "</b>
  <small>"{sizing.centimeters(inches)} cm"</small>
}

view Badges(found: List<Warning>) {
  <div class="badges">
    if found.is_empty() { <span class="badge success">"Good"</span> }
    for warning in found key warning.label() {
      <span
        class={if warning.is_dangerous() { "badge danger" } else { "badge warning" }}
        tabindex="0"
        data-tip={warning.tip()}
      >
        {warning.label()}
      </span>
    }
  </div>
}
