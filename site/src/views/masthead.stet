import icons { Icon }
import ../rules/place { Place }
import ../state/commands
import ../state/dialogs
import ../state/focus
import ../state/navigation
import ../state/voice

pub view Masthead() {
  <header>
    // The address has no room for a second fragment, so this link moves the focus itself.
    <a class="skip" href="#{focus.heading_id}" on.click.prevent={focus.go_to_heading()}>
      "Skip to the content"
    </a>
    <span class="name"><Icon name={icons.headphones}/>"The Next Book to Hear"</span>
    <nav aria-label="Main">
      for item in [Place.next, Place.plan, Place.shelves, Place.history] key item.slug() {
        <a href={item.address()} aria-current={if navigation.here == item { "page" }}>
          {item.title()}
        </a>
      }
    </nav>
    <div class="tools">
      <button on.click={dialogs.open(:finder)}><Icon name={icons.search}/>"Find"</button>
      <button aria-pressed={voice.is_on} on.click={commands.toggle_voice()}>
        <Icon name={icons.volume_2}/>"Read aloud"
      </button>
      <button on.click={dialogs.open(:keys)}><Icon name={icons.keyboard}/>"Keys"</button>
    </div>
  </header>
}
