// A detective, a narrator or a series, with all of their books.
import ../catalog/books { Book }
import ../rules/place { Place }
import ../rules/thread { Thread }
import ../state/listening
import ../state/navigation
import ../words/progress { shelf_progress }
import ./heading { Heading }
import ./series_map { SeriesMap }

pub view ThreadScreen(subject: Thread) {
  fn follow() {
    listening.follow(subject)
    navigation.go_to(Place.next)
  }

  <div class="intro">
    <Heading title={subject.title()} lead_in={subject.kind()}/>
    <p class="blurb">{subject.about()}</p>
    <p>{shelf_progress(subject.books(), listening.history)}</p>
    <div class="row">
      <button class="primary" on.click={follow()}>"Follow {subject.title()}"</button>
    </div>
  </div>
  <SeriesMap heading="Books" shown={subject.books()}/>
}

pub view ShelvesScreen() {
  <div class="intro">
    <Heading title="All books"/>
    <p>"{shelf_progress(Book.all, listening.history)} Open a book to mark it as heard."</p>
  </div>
  <SeriesMap heading="By series" shown={Book.all}/>
}
