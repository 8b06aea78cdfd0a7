// A story is what a listener hears and what can be spoiled. A novel is one story, and a collection
// holds several.
import json { Json }
import ./people { Detective }

// A story's first detective is its lead.
pub table Story       | title: Str                 | detectives: [Detective] {
  salt_ledger         | "The Salt Ledger"          | [:teague, :baptiste]
  bell_under_water    | "A Bell Under Water"       | [:teague, :baptiste]
  empty_berth         | "The Empty Berth"          | [:obi]
  pilots_widow        | "The Pilot's Widow"        | [:teague, :baptiste]
  wolf_note           | "The Wolf Note"            | [:lark]
  signal_at_danger    | "Signal at Danger"         | [:obi, :teague]
  low_tide            | "Low Tide at Noon"         | [:teague, :baptiste]
  lamplighter         | "The Lamplighter's Round"  | [:teague]
  eighty_seven_keys   | "Eighty-Seven Keys"        | [:lark, :baptiste]
  herring_alibi       | "The Herring Alibi"        | [:teague]
  borrowed_oar        | "The Borrowed Oar"         | [:baptiste]
  customs_house       | "Tea at the Customs House" | [:teague]
  snow_on_the_line    | "Snow on the Line"         | [:obi]
  wet_footprints      | "Nine Wet Footprints"      | [:teague]
  wrong_hat           | "The Wrong Hat"            | [:obi]
  ticket_for_the_dog  | "A Ticket for the Dog"     | [:obi]
  midnight_connection | "The Midnight Connection"  | [:obi, :lark]
  duet_for_strangers  | "A Duet for Strangers"     | [:lark, :teague]
  last_ferry          | "The Last Ferry Out"       | [:teague, :baptiste]
  metronome           | "The Slow Metronome"       | [:lark]
  fourth_chair        | "The Fourth Chair"         | [:teague, :obi, :lark]
  frozen_buoy         | "The Frozen Buoy"          | [:teague]
  whistle_in_the_fog  | "A Whistle in the Fog"     | [:teague]
}

pub Story is Json

// The stories whose endings are given away in the course of this one.
pub table endings_told_in(story: Story) -> List<Story> {
  :bell_under_water    => [:salt_ledger]
  :pilots_widow        => [:bell_under_water]
  :signal_at_danger    => [:empty_berth]
  :low_tide            => [:salt_ledger]
  :eighty_seven_keys   => [:wolf_note]
  :customs_house       => [:herring_alibi]
  :wet_footprints      => [:lamplighter]
  :midnight_connection => [:wolf_note, :snow_on_the_line]
  :duet_for_strangers  => [:eighty_seven_keys]
  :last_ferry          => [:pilots_widow, :low_tide]
  else                 => []
}
