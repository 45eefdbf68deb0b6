// Every way in which the ring can change hands. This is all that fate has to work with.
import ./habits { Habit }
import ./town { Holder }

// Coincidence is counted in coins. A cost of three is as unlikely as three heads in a row.
pub type Cost = u8 where it >= 1

// `habit` is the habit of the player's that the handover depends on, if there is one. The order of
// the rows settles fate's ties, so moving one can retell saved tales.
pub table Handover      | from: Holder | to: Holder  | cost: Cost | habit: Habit? {
  seabed_to_mackerel    | :seabed      | :mackerel   | 2          | none
  seabed_to_crab        | :seabed      | :crab       | 4          | none
  seabed_to_beach       | :seabed      | :beach      | 3          | none
  mackerel_to_skipper   | :mackerel    | :skipper    | 2          | none
  mackerel_to_gull      | :mackerel    | :gull       | 2          | none
  crab_to_skipper       | :crab        | :skipper    | 2          | none
  crab_to_child         | :crab        | :child      | 2          | none
  home_by_swim          | :crab        | :you        | 3          | :swim
  skipper_to_fishmonger | :skipper     | :fishmonger | 1          | none
  skipper_to_cook       | :skipper     | :cook       | 2          | :quiz
  skipper_to_pawnbroker | :skipper     | :pawnbroker | 3          | none
  home_by_fish          | :fishmonger  | :you        | 2          | :fish
  fishmonger_to_cook    | :fishmonger  | :cook       | 2          | none
  fishmonger_to_cat     | :fishmonger  | :cat        | 2          | :cat
  fishmonger_to_mother  | :fishmonger  | :mother     | 3          | none
  home_by_quiz          | :cook        | :you        | 2          | :quiz
  cook_to_gull          | :cook        | :gull       | 3          | none
  cook_to_hen           | :cook        | :hen        | 2          | none
  cook_to_baker         | :cook        | :baker      | 3          | none
  home_by_buns          | :baker       | :you        | 3          | :buns
  baker_to_neighbor     | :baker       | :neighbor   | 1          | :tea
  baker_to_vicar        | :baker       | :vicar      | 4          | none
  baker_to_hen          | :baker       | :hen        | 3          | none
  gull_to_baker         | :gull        | :baker      | 1          | :buns
  gull_to_chimney       | :gull        | :chimney    | 2          | none
  gull_to_plots         | :gull        | :plots      | 3          | none
  gull_to_postie        | :gull        | :postie     | 4          | none
  home_by_miracle       | :gull        | :you        | 20         | none
  home_by_fire          | :chimney     | :you        | 1          | :fire
  chimney_to_magpie     | :chimney     | :magpie     | 3          | none
  beach_to_dog          | :beach       | :dog        | 1          | none
  beach_to_child        | :beach       | :child      | 3          | none
  beach_to_crab         | :beach       | :crab       | 1          | none
  child_to_neighbor     | :child       | :neighbor   | 3          | none
  child_to_baker        | :child       | :baker      | 2          | none
  child_to_postie       | :child       | :postie     | 2          | none
  dog_to_neighbor       | :dog         | :neighbor   | 2          | none
  home_by_walks         | :dog         | :you        | 2          | :walks
  dog_to_plots          | :dog         | :plots      | 2          | none
  dog_to_postie         | :dog         | :postie     | 2          | :letters
  home_by_tea           | :neighbor    | :you        | 2          | :tea
  neighbor_to_stall     | :neighbor    | :stall      | 2          | none
  neighbor_to_mother    | :neighbor    | :mother     | 3          | none
  home_by_letters       | :postie      | :you        | 2          | :letters
  postie_to_mother      | :postie      | :mother     | 3          | none
  postie_to_pawnbroker  | :postie      | :pawnbroker | 3          | none
  vicar_to_stall        | :vicar       | :stall      | 1          | none
  home_by_choir         | :vicar       | :you        | 4          | :choir
  vicar_to_neighbor     | :vicar       | :neighbor   | 1          | none
  home_by_bargains      | :stall       | :you        | 5          | :bargains
  stall_to_mother       | :stall       | :mother     | 3          | none
  stall_to_child        | :stall       | :child      | 1          | none
  pawnbroker_to_baker   | :pawnbroker  | :baker      | 3          | none
  pawnbroker_to_magpie  | :pawnbroker  | :magpie     | 2          | none
  pawnbroker_to_sailor  | :pawnbroker  | :sailor     | 2          | none
  sailor_to_seabed      | :sailor      | :seabed     | 3          | none
  sailor_to_postie      | :sailor      | :postie     | 3          | none
  sailor_to_cook        | :sailor      | :cook       | 2          | :quiz
  home_by_lunch         | :mother      | :you        | 1          | :lunch
  mother_to_vicar       | :mother      | :vicar      | 3          | none
  home_by_cat           | :cat         | :you        | 1          | :cat
  magpie_to_vicar       | :magpie      | :vicar      | 1          | :choir
  home_by_birds         | :magpie      | :you        | 1          | :birds
  home_by_window        | :magpie      | :you        | 4          | :window
  magpie_to_chimney     | :magpie      | :chimney    | 2          | none
  magpie_to_cat         | :magpie      | :cat        | 2          | :cat
  magpie_to_gull        | :magpie      | :gull       | 3          | none
  home_by_eggs          | :hen         | :you        | 2          | :eggs
  hen_to_baker          | :hen         | :baker      | 2          | none
  well_to_seabed        | :well        | :seabed     | 3          | none
  well_to_vicar         | :well        | :vicar      | 3          | none
  well_to_plots         | :well        | :plots      | 1          | :garden
  churchyard_to_dog     | :churchyard  | :dog        | 2          | none
  churchyard_to_magpie  | :churchyard  | :magpie     | 2          | none
  home_by_garden        | :plots       | :you        | 5          | :garden
  plots_to_hen          | :plots       | :hen        | 2          | none
  plots_to_cook         | :plots       | :cook       | 2          | none
}
