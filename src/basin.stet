// What the commissioner supplies for one day, and what can be wrong with it.
import json { Json }
import time
import ./units { Percent, Units, max_units }

pub type Name = Text where not it.is_blank(), "can't be blank"

pub data Basin {
  junctions: List<Junction>,
  rights: List<Right> = [],
  releases: List<Release> = [],
  same_date: SameDate = :as_listed,
}

pub Basin is Json

// Whether rights of one date are served in the order of the list, or share a shortage pro rata.
pub type SameDate = as_listed | shared

// A place on the river, and the reach below it. One that flows nowhere is an outlet.
pub data Junction {
  name: Name,
  inflow: Units = 0,        // Natural water that joins the river here.
  minimum_flow: Units = 0,  // Natural water that has to pass this junction's headgates.
  flows_to: Name? = none,
  loss_percent: Percent = 0,  // The part of the flow that the reach loses.
}

pub data Right {
  name: Name,
  date: time.Date,
  at: Name,
  amount: Units,
  minimum_draw: MinimumDraw = 0,
  returns: Return? = none,
}

// The least that a ditch can use. Its upper limit is the right's amount, which `allocate` checks.
pub type MinimumDraw = Int where it >= 0

// The part of a diversion that comes back to the river, farther downstream.
pub data Return { at: Name, percent: Percent }

// Stored water that the river carries to its owner.
pub data Release { owner: Name, from: Name, to: Name, amount: Units }

pub type Problem =
  | repeated_junction(Text)
  | unknown_junction(Text)
  | no_outlet(Text)
  | loss_at_outlet(Text)
  | repeated_right(Text)
  | minimum_draw_too_large(Text)
  | return_not_downstream(Text)
  | owner_not_downstream(Text)
  | too_much_water

Problem is Shown {
  fn text(self) -> Text {
    match self {
      :repeated_junction(name) => "two junctions are named \"{name}\""
      :unknown_junction(name) => "no junction is named \"{name}\""
      :no_outlet(name) => "the river runs in a circle below \"{name}\""
      :loss_at_outlet(name) => "\"{name}\" has a loss, but doesn't flow anywhere"
      :repeated_right(name) => "two rights are named \"{name}\""
      :minimum_draw_too_large(name) => "\"{name}\" has a minimum draw that's larger than its amount"
      :return_not_downstream(name) =>
        "\"{name}\" has to return its water downstream of its headgate"
      :owner_not_downstream(name) =>
        "the river can't carry a release to \"{name}\", who isn't downstream"
      :too_much_water => "inflows and releases add up to more than {max_units.with_commas()} units"
    }
  }
}
