// A rig that the player is still choosing.
import ./line { Tension }
import ./range { Range, SpireId }
import ./rigging { Anchor, Rig }

pub type Field = near_anchor | far_anchor | tension

pub type Plan {
  pub readonly to: SpireId,
  pub readonly near_choices: List<Anchor>,
  pub readonly far_choices: List<Anchor>,
  pub readonly rig: Rig,
  pub readonly field: Field = :near_anchor,
}

pub fn Plan.new(range: Range, from: SpireId, to: SpireId) -> Plan {
  (near_choices, far_choices) = (range.spires[from].anchors, range.spires[to].anchors)
  rig = Rig { near: near_choices[0], far: far_choices[0], tension: :firm }
  Plan { to, near_choices, far_choices, rig }
}

pub fn Plan.move_field(edit self, by: Int) { @field = cycled(Field.all, @field, by) }

pub fn Plan.change_choice(edit self, by: Int) {
  match @field {
    :near_anchor => @rig.near = cycled(@near_choices, @rig.near, by)
    :far_anchor => @rig.far = cycled(@far_choices, @rig.far, by)
    :tension => @rig.tension = cycled(Tension.all, @rig.tension, by)
  }
}

fn cycled<T: Equal + Copy>(choices: [T], current: T, by: Int) -> T {
  index = choices.find(current) else panic("the current choice is one of the choices")
  choices[(index + by).floor_mod(choices.size)]
}

expect cycled([7, 8, 9], 7, -1) == 9 and cycled([7, 8, 9], 9, 1) == 7
