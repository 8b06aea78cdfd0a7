// A cover is only decoration, and shows nothing that the words beside it don't say.
import icons { Icon }
import ../catalog/books { Book }
import ../catalog/series { Series, series_of }

pub view Cover(book: Book) {
  series = series_of(book)

  <div class="cover {ink_of(series)}" aria-hidden="true">
    <div class="disc" class.missing={not book.is_recorded()}></div>
    <div class="sleeve">
      <div class="band">{series?.title else "Collected stories"}</div>
      <div class="title">{book.title()}</div>
      <div class="emblem"><Icon name={emblem_of(book)}/></div>
    </div>
  </div>
}

// The class that gives a series its color.
pub table ink_of(series: Series?) -> Literal {
  some(:harbor)      => "ink-sea"
  some(:constable)   => "ink-brick"
  some(:night_train) => "ink-night"
  some(:tuner)       => "ink-plum"
  none               => "ink-moss"
}

pub table emblem_of(book: Book) -> icons.Drawing {
  :salt_ledger         => icons.scale
  :bell_under_water    => icons.bell
  :empty_berth         => icons.bed_single
  :pilots_widow        => icons.anchor
  :wolf_note           => icons.music_2
  :signal_at_danger    => icons.train_front
  :low_tide            => icons.waves
  :lamplighter         => icons.flame
  :eighty_seven_keys   => icons.piano
  :small_catches       => icons.fish
  :snow_on_the_line    => icons.snowflake
  :wet_footprints      => icons.footprints
  :left_luggage        => icons.luggage
  :midnight_connection => icons.moon_star
  :duet_for_strangers  => icons.music
  :last_ferry          => icons.ship
  :table_for_three     => icons.wine
  :winter_casebook     => icons.tree_pine
  :whistle_in_the_fog  => icons.cloud_fog
}
