import icons { Icon }
import ../catalog/blurbs { blurb }
import ../catalog/books { Book }
import ../words/facts { audio_details, byline }
import ./cover { Cover }
import ./heading { Heading }

// One book, in the order in which it's best heard. Any warning comes straight after the title.
pub view BookSummary(book: Book, warning: Text?, lead_in: Str = "", children: view()) {
  <div class="summary">
    <div class="intro">
      <Heading
        title={book.title()}
        lead_in={lead_in}
        aria-describedby={if warning is not none { "warning" }}
      />
      if warning is some(text) { <SpoilerWarning id="warning" text={text}/> }
      <p class="facts">{byline(book)}" "<br/>{audio_details(book)}</p>
      <p class="blurb">{blurb(book)}</p>
      children()
    </div>
    <Cover book={book}/>
  </div>
}

pub view SpoilerWarning(text: Str, ...p) {
  <p class="spoiler-warning" ...><Icon name={icons.triangle_alert}/>{text}</p>
}
