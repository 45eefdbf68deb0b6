// How a handover is staged: where it's set, and where each holder keeps the ring.
import ./art/backdrops { Setting }
import ./handovers { Handover }
import ./town { Holder }

pub table haunt(holder: Holder) -> Setting {
  :seabed or :mackerel                        => :underwater
  :beach or :crab or :child                   => :shore
  :skipper or :sailor or :fishmonger or :gull => :quay
  :well or :churchyard or :plots or :stall    => :fields
  :hen or :dog or :vicar or :postie or :magpie or :cat => :fields
  :chimney                                    => :rooftops
  :cook or :baker or :pawnbroker              => :shop
  :you or :mother or :neighbor                => :parlor
}

pub fn setting_of(step: Handover) -> Setting {
  match step {
    :home_by_swim | :home_by_miracle | :well_to_seabed => :shore
    :sailor_to_seabed => :pier
    :home_by_walks | :home_by_garden | :home_by_birds | :home_by_bargains => :fields
    :home_by_cat | :home_by_window | :home_by_fire => :night
    :home_by_buns | :home_by_quiz => :shop
    // A place can't go visiting, so whoever finds the ring there has to come to it.
    else => haunt(if step.from.is_place() and not step.to.is_place() { step.from } else { step.to })
  }
}

// The hand, beak or hollow that has the ring, measured from the figure's feet.
pub table grip(holder: Holder) -> (Int, Int) {
  :gull or :magpie or :hen                   => (52, -54)
  :dog or :mackerel or :cat                  => (56, -36)
  :crab                                      => (38, -62)
  :child                                     => (32, -46)
  :seabed or :beach or :churchyard or :plots => (0, -16)
  :well or :stall                            => (0, -40)
  :chimney                                   => (0, -76)
  else                                       => (42, -58)
}
