// The links and lists from which the screens are built.
import icons { Icon }
import ../catalog/books { Book }
import ../catalog/series { series_of }
import ../rules/place { Place }
import ../rules/standing { tags_for }
import ../rules/thread { Thread }
import ../state/listening
import ./cover { emblem_of, ink_of }

// The tags are inside the link, so that someone who hears only the links still hears a warning.
pub view BookLink(book: Book) {
  tags = tags_for(book, listening.listener)

  <a
    class="book-link {ink_of(series_of(book))}"
    data-standing={tags.first()?.name}
    href={Place.book(book).address()}
  >
    <span class="token"><Icon name={emblem_of(book)}/></span>
    <span class="book-words">
      <span class="book-title">{book.title()}</span>
      for tag in tags {
        <Pause/><span class="tag tag-{tag.name}">{tag.label}</span>
      }
      if listening.next?.leg.book == book { <Pause/><span class="tag tag-next">"hear next"</span> }
    </span>
  </a>
}

view Pause() { <span class="pause">", "</span> }

pub view BookRow(book: Book, note: Str = "") {
  <li>
    <BookLink book={book}/>
    if not note.is_empty() { <div class="note">{note}</div> }
  </li>
}

pub view ThreadLink(to: Thread) { <a href={Place.thread(to).address()}>{to.title()}</a> }

pub view Listing(id: HtmlName, heading: Str, children: view()) {
  <section id={id} class="listing">
    <h2 id="{id}-heading" tabindex="-1">{heading}</h2>
    <ul role="list" aria-labelledby="{id}-heading">children()</ul>
  </section>
}
