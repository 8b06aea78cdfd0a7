import icons { Icon }
import ../catalog/blurbs { blurb }
import ../catalog/books { Book }
import ../words/facts { audio_details, byline }
import ./cover { Cover }

// One book, in the order in which it's best heard. Any warning comes straight after the title.
pub view BookSummary(book: Book, warning: Text?, lead_in: Str = "", children: view()) {
  <div class="summary">
    <div class="intro">
      <h1 id="heading" tabindex="-1" aria-describedby={if warning is not none { "warning" }}>
        if not lead_in.is_empty() { <span class="lead-in">"{lead_in}: "</span> }
        {book.title()}
      </h1>
      if warning is some(text) { <SpoilerWarning id="warning" text={text}/> }
      <p class="facts">{byline(book)}" "<br/>{audio_details(book)}</p>
      <p class="blurb">{blurb(book)}</p>
      children()
    </div>
    <Cover book={book}/>
  </div>
}

pub view SpoilerWarning(text: Str, ...p) {
  <p class="spoiler-warning" ...><Icon name={icons.triangle_alert}/>{text}</p>
}
