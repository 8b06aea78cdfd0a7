import ./samples { follower_of }

test "with one series done, she's offered every detective, and told if she set any of it aside" {
  expect outlook_for(follower_of(:series(:constable), [:lamplighter, :wet_footprints]))
    == Outlook { extent: :thread, other_detectives: Detective.all }
  expect outlook_for(follower_of(:series(:constable), [:lamplighter], unwanted: [:wet_footprints]))
    == Outlook { extent: :thread_but_for_aside, other_detectives: Detective.all }
}

test "a last recording is offered by way of its detective, unless it's set aside or heard" {
  heard = Book.all.filter(book => book.is_recorded() and book != :wolf_note)
  var listener = follower_of(:detective(:teague), heard)
  expect outlook_for(listener) == Outlook { extent: :thread, other_detectives: [:lark] }
  listener.set_aside(:wolf_note)
  expect outlook_for(listener) == Outlook { extent: :catalog_but_for_aside, other_detectives: [] }
  listener.finish(:wolf_note)
  expect outlook_for(listener) == Outlook { extent: :catalog, other_detectives: [] }
}
