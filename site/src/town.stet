// Who and what there is in the town of Little Ebbing.

// Anyone who can hold the ring, and anywhere that it can rest.
pub table Holder | title: Str {
  you            | "you"
  mother         | "Mother"
  neighbor       | "Mrs. Pruitt"
  child          | "little Tam"
  skipper        | "Skipper Nan"
  fishmonger     | "Mr. Pike"
  cook           | "Chef Odile"
  baker          | "Bram the baker"
  postie         | "Postie Winnie"
  vicar          | "the vicar"
  pawnbroker     | "Mr. Grice"
  sailor         | "Sailor Ivo"
  gull           | "the gull"
  magpie         | "the magpie"
  hen            | "the hen"
  cat            | "your cat"
  dog            | "Biscuit"
  mackerel       | "the mackerel"
  crab           | "the crab"
  seabed         | "the seabed"
  beach          | "the beach"
  well           | "the well"
  churchyard     | "the churchyard"
  plots          | "the vegetable plots"
  stall          | "the rummage stall"
  chimney        | "your chimney"
}

pub fn Holder.is_place(self) -> Bool {
  self is :seabed | :beach | :well | :churchyard | :plots | :stall | :chimney
}

pub table Verb | title: Str {
  throw        | "Throw"
  sell         | "Sell"
  bury         | "Bury"
  give         | "Give"
}

// A way to get rid of the ring. `holder` is where it leaves the ring, and fate starts from there.
pub table Riddance | verb: Verb | holder: Holder | title: Str               | remark: Str {
  off_pier         | :throw     | :seabed        | "off the pier"           | "And stay there!"
  down_well        | :throw     | :well          | "down the well"          | "Guess what I wished."
  at_gull          | :throw     | :gull          | "at a gull"              | "It's a chip. Honestly."
  to_pawnbroker    | :sell      | :pawnbroker    | "to the pawnbroker"      | "Keep the ticket."
  to_sailor        | :sell      | :sailor        | "to a sailor"            | "How far is Valparaiso?"
  at_stall         | :sell      | :stall         | "at the rummage stall"   | "Any offer. Any."
  on_beach         | :bury      | :beach         | "on the beach"           | "No X marks this spot."
  in_churchyard    | :bury      | :churchyard    | "in the churchyard"      | "Rest. In. Peace."
  in_plots         | :bury      | :plots         | "in the vegetable plots" | "Don't you dare sprout."
  to_child         | :give      | :child         | "to little Tam"          | "It's pirate gold."
  to_vicar         | :give      | :vicar         | "to the vicar"           | "For the roof. I insist."
  to_skipper       | :give      | :skipper       | "to Skipper Nan"         | "It's lucky. In a way."
}

pub fn Riddance.command(self) -> Text { "{@verb.title} it {@title}" }

pub fn Riddance.caption(self) -> Text { "You {@verb.name} the ring {@title}." }
