import site
import widgets/dialog
import widgets/toasts
import ./rules/place { Place }
import ./state/commands
import ./state/copying { BrowserCopier, Copier }
import ./state/dialogs
import ./state/focus
import ./state/interruptions
import ./state/navigation
import ./state/voice { BrowserSpeech, Speech }
import ./views/book_screen { BookScreen }
import ./views/finder { Finder }
import ./views/heading { Heading }
import ./views/history_screen { HistoryScreen }
import ./views/keys { KeyReminders, KeysDialog }
import ./views/masthead { Masthead }
import ./views/next_screen { NextScreen }
import ./views/plan_screen { PlanScreen }
import ./views/thread_screen { ShelvesScreen, ThreadScreen }
import ./views/trail_panel { TrailPanel }

const config = site.Config { base: "./" }

with Speech = BrowserSpeech {}, Copier = BrowserCopier {}

view Page() {
  <div
    id="top"
    on.mount={
      voice.follow_the_focus()
      interruptions.listen()
    }
    on.keydown={commands.press(event)}
  >
    <title>"{navigation.here?.title() else "Not found"} – The Next Book to Hear"</title>
    <Masthead/>
    <div class="frame" class.stretched={focus.is_page_stretched}>
      <main><Screen key={navigation.here?.slug() else ""} shown={navigation.here}/></main>
      <div class="margin"><TrailPanel/><KeyReminders/></div>
    </div>
    if dialogs.current == :finder { <Finder on.close={dialogs.close()}/> }
    if dialogs.current == :keys { <KeysDialog on.close={dialogs.close()}/> }
    <dialog.ConfirmDialog/>
    <toasts.ToastList/>
  </div>
}

view Screen(shown: Place?) {
  match shown {
    some(:next) => <NextScreen/>
    some(:plan) => <PlanScreen/>
    some(:book(book)) => <BookScreen book={book}/>
    some(:thread(subject)) => <ThreadScreen subject={subject}/>
    some(:shelves) => <ShelvesScreen/>
    some(:history) => <HistoryScreen/>
    none => <NotFound/>
  }
}

view NotFound() {
  <Heading title="That isn't in the catalog"/>
  <p><a href={Place.next.address()}>"Go to your next book"</a></p>
}
