// The screen for choosing anchors and tension, under a picture of the line that they'd make.
import ./chart
import ./crossing { Crossing, Turn }
import ./line { Tension }
import ./plan { Field, Plan }
import ./readout { height_ink, signed }
import ./rigging { Anchor, Gap, tension_minutes }
import ./scene
import ./stage { Ink, Stage }

const rehearsal_row = 12
const choices_row = 15
const choice_columns = 22

data Choice { title: Str, detail: Text, is_chosen: Bool }

pub fn draw(edit on: Stage, plan: Plan, gap: Gap, daylight: Int) {
  crossing = plan.rig.string_across(gap)
  scene.draw(edit on, crossing, daylight)
  draw_rehearsal(edit on, crossing, plan.rig.rehearse(gap))

  tensions = Tension.all.map(tension => Choice {
    title: tension.name,
    detail: "speed {tension.speed}, {tension_minutes(tension)} min",
    is_chosen: tension == plan.rig.tension,
  })

  draw_field(edit on, plan, :near_anchor, anchor_choices(plan.near_choices, plan.rig.near))
  draw_field(edit on, plan, :far_anchor, anchor_choices(plan.far_choices, plan.rig.far))
  draw_field(edit on, plan, :tension, tensions)

  middle = stage.columns / 2
  on.center(middle, 2, "Across {chart.describe_gap(gap)}", :text)
  gusts = if gap.wind is :still {
    ""
  } else {
    ", and gusts catch {plan.rig.tension.gust_width} of them"
  }

  summary = "{plan.rig.minutes()} minutes to rig. The line has {plan.rig.length(gap)} cells{gusts}."
  on.center(middle, choices_row + 6, summary, :gold)
}

fn anchor_choices(anchors: [Anchor], chosen: Anchor) -> List<Choice> {
  anchors.map(anchor => Choice {
    title: anchor.title,
    detail: "+{anchor.setback.with_noun("cell", "cells")}, {anchor.minutes} min",
    is_chosen: anchor == chosen,
  })
}

table field_title(field: Field) -> Str {
  :near_anchor => "Near"
  :far_anchor  => "Far"
  :tension     => "Tension"
}

fn draw_field(edit on: Stage, plan: Plan, field: Field, choices: [Choice]) {
  row = choices_row + 2 * Int(field)
  is_current = field == plan.field
  if is_current { on.write(1, row, "›", :gold, bold: true) }
  on.write(3, row, field_title(field), if is_current { :gold } else { :text })

  for index, choice in choices {
    column = 13 + index * choice_columns
    if choice.is_chosen and is_current {
      for below in 0..2 {
        on.fill(column - 1, row + below, choice_columns - 1, Ink.highlight.color)
      }
    }

    (mark, ink) = if choice.is_chosen { ("●", Ink.text) } else { ("○", Ink.faint) }
    on.write(column, row, "{mark} {choice.title}", ink, bold: choice.is_chosen)
    on.write(column + 2, row + 1, choice.detail, :faint)
  }
}

// Under each cell, the height that she'd meet there.
fn draw_rehearsal(edit on: Stage, crossing: Crossing, turns: [Turn]) {
  for index, turn in turns {
    column = scene.column_of(crossing.line, index + 1)
    match turn.outcome {
      :held(0) => on.write(column, rehearsal_row, " ·", :faint)
      :held(height) => on.write(column, rehearsal_row, signed(height), height_ink(height))
      :fell(height) => on.write(column, rehearsal_row, "{signed(height)}✗", :bad, bold: true)
      :arrived => on.write(column, rehearsal_row, "✓", :good, bold: true)
    }
  }

  verdict = if turns.last()?.outcome is some(:arrived) {
    "she would walk straight across"
  } else {
    "a ripple would throw her at step {turns.size}"
  }

  on.center(stage.columns / 2, rehearsal_row + 1, "With no wind and no pause, {verdict}.", :faint)
}
