// What the tale says about each handover, each habit that's ended, and each ring.
import ./habits { Habit }
import ./handovers { Handover }
import ./tale { Ring }

pub table caption(step: Handover) -> Str {
  :seabed_to_mackerel    => "A mackerel mistakes it for a very small, very round sprat."
  :seabed_to_crab        => "A crab tries it on, and finds that it suits him."
  :seabed_to_beach       => "A spring tide sweeps the bay, and leaves its findings on the sand."
  :mackerel_to_skipper   => "Of all the fish in the sea, Skipper Nan nets that one."
  :mackerel_to_gull      => "A gull dives, and the startled mackerel coughs it up."
  :crab_to_skipper       => "The crab strolls into one of Skipper Nan's pots."
  :crab_to_child         => "Little Tam goes crabbing, and trades him a bacon rind for it."
  :home_by_swim          => "On your morning swim, something takes your toe and proposes."
  :skipper_to_fishmonger => "It goes to Mr. Pike with the morning's catch, under the ice."
  :skipper_to_cook       => "Nan bets it against your quiz team. You win, and Chef Odile collects."
  :skipper_to_pawnbroker => "The boat needs a new bilge pump, so Nan calls on Mr. Grice."
  :home_by_fish          => "Friday comes. You lift the backbone from your supper."
  :fishmonger_to_cook    => "It slides off his cold finger into Chef Odile's mussels."
  :fishmonger_to_cat     => "Your cat robs the fish stall, and grabs the wrong shiny thing."
  :fishmonger_to_mother  => "He gives it to your mother by mistake, in her change."
  :home_by_quiz          => "You come second in the quiz. The prize is a pie, with a hard bit."
  :cook_to_gull          => "Odile flings it out with the scraps, which never touch the ground."
  :cook_to_hen           => "It goes out with the peelings to Duchess, the prize hen."
  :cook_to_baker         => "Bram borrows a cup of sugar. It's the cup she keeps it in."
  :home_by_buns          => "Bram bakes two hundred saffron buns. You point to that one."
  :baker_to_neighbor     => "It's baked into the cake that Mrs. Pruitt orders for your visit."
  :baker_to_vicar        => "It's kneaded into the harvest loaf, which the vicar breaks."
  :baker_to_hen          => "It's swept up with the stale crusts and fed to Duchess."
  :gull_to_baker         => "The gull trails your bun crumbs to the bakery, and sneezes."
  :gull_to_chimney       => "The gull builds it into a nest, on a chimney that you know well."
  :gull_to_plots         => "The gull meets a scarecrow, screams, and drops everything."
  :gull_to_postie        => "The gull lets go at sixty feet. Winnie's mailbag is open."
  :home_by_miracle       => "You yawn and stretch. A mile above your finger, the gull lets go."
  :home_by_fire          => "You light your evening fire. Down comes soot, and something else."
  :chimney_to_magpie     => "A magpie burgles the nest in broad daylight."
  :beach_to_dog          => "Biscuit the terrier digs ninety holes, and one of them pays."
  :beach_to_child        => "Little Tam finds it in the moat of his sandcastle."
  :beach_to_crab         => "A crab, extending his cellar, strikes gold."
  :child_to_neighbor     => "Tam's gran, Mrs. Pruitt, turns out his pockets on wash day."
  :child_to_baker        => "Tam spends it on a jam tart, and thinks he's done well."
  :child_to_postie       => "Tam is at the age of putting things in mailboxes."
  :dog_to_neighbor       => "Biscuit lays it in the slipper of his owner, Mrs. Pruitt."
  :home_by_walks         => "On your cliff walk you throw Biscuit a stick. He upgrades it."
  :dog_to_plots          => "Biscuit buries it among the vegetables, for later."
  :dog_to_postie         => "Winnie comes up the lane with your mail. Biscuit has to bark."
  :home_by_tea           => "Over tea, Mrs. Pruitt says she has just the thing to cheer you up."
  :neighbor_to_stall     => "It clashes with her brooch, so it goes to the rummage stall."
  :neighbor_to_mother    => "Mrs. Pruitt loses it to your mother at whist."
  :home_by_letters       => "It sticks to the back of a letter from your pen pal in Lima."
  :postie_to_mother      => "Winnie asks at every door whose it is. One door knows."
  :postie_to_pawnbroker  => "Nobody claims it, and lost property is auctioned to Mr. Grice."
  :vicar_to_stall        => "The vicar puts it on the rummage stall, for the roof fund."
  :home_by_choir         => "He marks a hymn with it. At choir, you're handed that hymnbook."
  :vicar_to_neighbor     => "He raffles it. Mrs. Pruitt has bought all of the tickets."
  :home_by_bargains      => "You can't resist a bargain teapot. At home, it rattles."
  :stall_to_mother       => "Your mother has an eye for a thing that she's seen before."
  :stall_to_child        => "It ends up in the lucky dip, and Tam has the longest arm."
  :pawnbroker_to_baker   => "Bram buys it, in case he ever dares to speak to Odile."
  :pawnbroker_to_magpie  => "Mr. Grice holds it up to the light. The light has a magpie in it."
  :pawnbroker_to_sailor  => "Sailor Ivo buys it for a sweetheart, port to be decided."
  :sailor_to_seabed      => "Ivo waves goodbye to the town with a little too much feeling."
  :sailor_to_postie      => "His sweetheart says no, by mail, in a very thin envelope."
  :sailor_to_cook        => "Ivo misses his ship to watch your tiebreak, and pays his bill in gold."
  :home_by_lunch         => "At Sunday lunch it's beside your plate. Nothing is said."
  :mother_to_vicar       => "Your mother drops it in the collection, so that people can see."
  :home_by_cat           => "At four in the morning, your cat leaves a present on your pillow."
  :magpie_to_vicar       => "Your top note at choir knocks the magpie off the belfry."
  :home_by_birds         => "The magpie dines at your bird table, and leaves a tip."
  :home_by_window        => "Your window is open. The magpie has been looking for a safe."
  :magpie_to_chimney     => "The magpie banks it in the nearest chimney, which is yours."
  :magpie_to_cat         => "Your cat misses the magpie, but keeps the ransom."
  :magpie_to_gull        => "A gull mugs the magpie over the harbor."
  :home_by_eggs          => "You tap your boiled egg. It rings."
  :hen_to_baker          => "Duchess lays an unusual egg, and Bram cracks it."
  :well_to_seabed        => "It rains for a week, and the well overflows to the sea."
  :well_to_vicar         => "The vicar dredges up the year's wishes for the roof fund."
  :well_to_plots         => "You draw a bucket for your carrots, and water them with it."
  :churchyard_to_dog     => "Biscuit the terrier has heard that there are bones here."
  :churchyard_to_magpie  => "A mole heaves it up, right under a magpie's nose."
  :home_by_garden        => "You pull up your finest carrot. It's wearing something."
  :plots_to_hen          => "Duchess the hen gets in among the rows, and eats what she finds."
  :plots_to_cook         => "A leek grows up through it, and is picked for Chef Odile's soup."
}

// This is said by whoever gets the ring. For a place, it's the sound of the ring arriving.
pub table remark(step: Handover) -> Str {
  :seabed_to_mackerel    => "Gulp."
  :seabed_to_crab        => "Snip snap!"
  :seabed_to_beach       => "Swoosh!"
  :mackerel_to_skipper   => "This one rattles."
  :mackerel_to_gull      => "Mine!"
  :crab_to_skipper       => "Dressed crab, eh?"
  :crab_to_child         => "Treasure!"
  :home_by_swim          => "Ow! No!"
  :skipper_to_fishmonger => "Lovely and fresh."
  :skipper_to_cook       => "Pay up, Nan."
  :skipper_to_pawnbroker => "It smells of diesel."
  :home_by_fish          => "Oh, come on."
  :fishmonger_to_cook    => "A pearl? Non."
  :fishmonger_to_cat     => "Mrrp."
  :fishmonger_to_mother  => "I know this ring."
  :home_by_quiz          => "My tooth!"
  :cook_to_gull          => "Mine!"
  :cook_to_hen           => "Bok?"
  :cook_to_baker         => "Lumpy, this."
  :home_by_buns          => "Crunchy."
  :baker_to_neighbor     => "Nice and heavy."
  :baker_to_vicar        => "A miracle!"
  :baker_to_hen          => "Bok bok."
  :gull_to_baker         => "Shoo! Oh, hello."
  :gull_to_chimney       => "Clink."
  :gull_to_plots         => "Plop."
  :gull_to_postie        => "Airmail!"
  :home_by_miracle       => "It even fits."
  :home_by_fire          => "Ho, ho, ho."
  :chimney_to_magpie     => "Shiny."
  :beach_to_dog          => "Wuff!"
  :beach_to_child        => "I'm the king!"
  :beach_to_crab         => "Snip!"
  :child_to_neighbor     => "A newt, and… this."
  :child_to_baker        => "Keep the change?"
  :child_to_postie       => "No stamp. Tsk."
  :dog_to_neighbor       => "Whose is THIS?"
  :home_by_walks         => "Bad dog."
  :dog_to_plots          => "Scritch."
  :dog_to_postie         => "You dropped this."
  :home_by_tea           => "You shouldn't have."
  :neighbor_to_stall     => "Clatter."
  :neighbor_to_mother    => "Trumps, Edna."
  :home_by_letters       => "Return to sender!"
  :postie_to_mother      => "I'll see to it."
  :postie_to_pawnbroker  => "One bid. Mine."
  :vicar_to_stall        => "Ker-ching."
  :home_by_choir         => "Oh, Lord."
  :vicar_to_neighbor     => "What luck!"
  :home_by_bargains      => "No refunds, either."
  :stall_to_mother       => "Well, really."
  :stall_to_child        => "I wanted a whistle."
  :pawnbroker_to_baker   => "Maybe tomorrow."
  :pawnbroker_to_magpie  => "Ta."
  :pawnbroker_to_sailor  => "For Rosa. Or Inge."
  :sailor_to_seabed      => "Plip."
  :sailor_to_postie      => "This one's split."
  :sailor_to_cook        => "That covers the soup."
  :home_by_lunch         => "Thank you, Mother."
  :mother_to_vicar       => "Most generous."
  :home_by_cat           => "Why not a mouse?"
  :magpie_to_vicar       => "From above!"
  :home_by_birds         => "Service was included."
  :home_by_window        => "Get out of my sock."
  :magpie_to_chimney     => "Tink, tink."
  :magpie_to_cat         => "Prrr."
  :magpie_to_gull        => "MINE."
  :home_by_eggs          => "How? HOW?"
  :hen_to_baker          => "Double yolk?"
  :well_to_seabed        => "Glug."
  :well_to_vicar         => "Bless you, wisher."
  :well_to_plots         => "Splosh."
  :churchyard_to_dog     => "Wuff?"
  :churchyard_to_magpie  => "One for sorrow."
  :home_by_garden        => "I don't, carrot."
  :plots_to_hen          => "Bok!"
  :plots_to_cook         => "A married leek!"
}

pub table farewell(habit: Habit) -> Str {
  :window   => "You can't hear the sea at night any more."
  :letters  => "Inés writes twice more, and then supposes that you've died."
  :choir    => "The altos close up the gap. You can hear them from the lane."
  :cat      => "Admiral lives inland now. You still step over the third stair."
  :fish     => "Mr. Pike puts your haddock aside for a month, just in case."
  :buns     => "You go the long way round, so as not to smell them."
  :tea      => "Mrs. Pruitt wonders what it was that she said."
  :lunch    => "Mother says that it's quite all right. She still lays two places."
  :swim     => "Your towel is dry for the first time in eleven years."
  :quiz     => "Nobody else on the team knows any rivers."
  :bargains => "Somebody else gets the teapot."
  :garden   => "The carrots go to seed. They'd have won, this year."
  :eggs     => "Friday is toast."
  :walks    => "The view goes on without you."
  :birds    => "The robin keeps coming to where it was."
  :fire     => "You go to bed at seven, in your coat."
}

pub table premise(ring: Ring) -> Str {
  :engagement => "Gerald has gone. His ring hasn't. Lose it, and keep what you can of your life."
  :heirloom   => "Aunt Maud's will says that it's to stay in the family. She meant it."
  :drowned    => "It was warm when you found it in the rock pool. At high tide, it hums."
  :eternity   => "It's engraved \"Forever\", and it can wait. So choose your moment."
}
