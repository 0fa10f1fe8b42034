import ./rules/family { PersonId }
import ./rules/pots { Pot }

// The first eight relatives make a rainbow. Later ones get deeper and paler shades.
const shades: List<Literal> = [
  "#e5484d", "#f5892a", "#f2c522", "#55b84f", "#1fb5ad", "#3b8ae6", "#7d5ce0", "#e45fb4",
  "#ff7a63", "#a3cc35", "#27479e", "#9e2a3c", "#1f6f4a", "#136d7a", "#4d2c91", "#93276f",
  "#f59a9a", "#f8bc85", "#d6d977", "#9bd9a0", "#8adcd8", "#9cc3f5", "#b9a6f0", "#f2a9d8",
]

pub fn of_person(id: PersonId) -> Literal { shades[id] }

pub table of_pot(pot: Pot) -> Literal {
  :gold   => "#f0b21c"
  :silver => "#aab4c2"
  :copper => "#c9703c"
}

pub const ink = "#3d3226"
pub const paper = "#fbf5e3"
