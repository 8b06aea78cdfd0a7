// Anyone may be shown a blurb, so each tells only how its own book begins.
import ./books { Book }

pub table blurb(book: Book) -> Text {
  :salt_ledger         => "A clerk is found in the brine tanks, and every sum in his ledger is out by one barrel."
  :bell_under_water    => "The church bell has lain in the harbor for a year. On Sunday, somebody rings it."
  :empty_berth         => "Berth nine has been slept in, and its shoes put out. Nobody saw anyone get on."
  :pilots_widow        => "Every Friday, a woman in black pays the mooring fee for a boat that isn't there."
  :wolf_note           => "Ida Lark tuned this piano on Monday. By Wednesday it has been moved, and everyone says it hasn't."
  :signal_at_danger    => "The night train stops dead outside Port Ansel, and two detectives each suspect the other."
  :low_tide            => "The lowest tide in forty years uncovers a road, and a car that's parked neatly on it."
  :lamplighter         => "On a new constable's first night, the lamps of Rope Street go out in order."
  :eighty_seven_keys   => "A thief breaks into the concert hall, ignores the takings, and leaves with the middle C."
  :small_catches       => "Three short cases from the harbor, each about as long as a pot of tea."
  :snow_on_the_line    => "Six passengers, one stove, and eleven hours until the plow gets through."
  :wet_footprints      => "They cross a locked ballroom and stop in the middle. It hasn't rained for a month."
  :left_luggage        => "Three things that were left on the night train, and why nobody came back for them."
  :midnight_connection => "A grand piano is traveling first class, and its tuner won't let it out of earshot."
  :duet_for_strangers  => "Through the wall of a seaside hotel, someone is playing the other half of Ida's tune."
  :last_ferry          => "Forty people board the evening ferry. Forty-one get off."
  :table_for_three     => "Three detectives meet for dinner and trade old cases. The table has been laid for four."
  :winter_casebook     => "Three cold cases, in the sense that everyone in them is wearing gloves."
  :whistle_in_the_fog  => "A police whistle calls for help from the marsh, but every officer is accounted for."
}
