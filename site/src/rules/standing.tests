import ./samples { follower_of }

fn tags(book: Book, finished: [Book], unwanted: [Book] = []) -> List<Tag> {
  tags_for(book, follower_of(:detective(:teague), finished, unwanted: unwanted))
}

expect tags(:salt_ledger, []).is_empty()
expect tags(:bell_under_water, []) == [:unrecorded, :spoiler]
expect tags(:snow_on_the_line, [:left_luggage]) == [:heard]
expect tags(:table_for_three, [:small_catches]) == [:begun]
expect tags(:low_tide, [], unwanted: [:low_tide]) == [:spoiler, :set_aside]
